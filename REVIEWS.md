# Reviews

## 2027-01-08, of 4b51b27
Two bugs, both in how names are listed. None was found in the forecast, the suggestion, freezing, signing or putting the draft back.

### Bugs, worst first
**1. "Remove a false name" lists names in another order than the letter, so the editor can remove the real signer and keep the false one.**
- Input: accounts are made in the order Bo, Di, a false "Pat Lee", the real Pat Lee. Version 1 is signed, a second apart and with no streets, by the real Pat, Di, the false Pat and Bo. The editor knows that the later Pat is false, opens "Remove a false name", and removes the second "Pat Lee".
- Right: the dialog reads Pat Lee, Di, Pat Lee, Bo, as the letter behind it does, and the false signature goes. NOTES.md says "Names are listed in the order that they were signed", and nothing else on the screen tells the two apart.
- Seen: the dialog reads Bo, Di, Pat Lee, Pat Lee. The real Pat's signature is removed, and the false one stays. That can't be undone, Pat isn't told, and a version that has been replaced can't be signed again.

**2. One neighbor's name can garble other people's at the desk.** This is minor.
- Input: "Al" followed by the invisible U+202E, "Bo Diaz" and "Cy Moore" each mark ¶1 essential, and it's in the draft.
- Right: its row reads "Loses Al, Bo Diaz, and Cy Moore". The editor has to be able to read who a switch loses, and Al's name shouldn't change how Bo's and Cy's look.
- Seen, in Chromium: "Loses AlerooM yC dna ,zaiD oB ,". The count is right, and so is "Likely to sign".

### For the owner to decide
Each of these was seen. The first four are gaps that README.md or NOTES.md names.
- **An author can block the way back to a version for good.** The editor cuts Cy's ¶2 to try it, Cy sets it aside, and Cy is later disabled. Putting the draft back is refused, neither the editor nor an admin can bring ¶2 back, and its words can't be proposed again or reworded. This is the open question in NOTES.md.
- **A copy that looks the same gets past a rejection.** Di rejects "Build humps.". The same words with two spaces between them are accepted as a new paragraph, and the page draws one space. With that in the draft, Di is a likely signer. Before signing she's told only that she hasn't answered it, and after "The rest are fine" she's told nothing. A version that differs from the newest only in that space can be frozen too, which leaves its signatures behind.
- **One mailbox can sign many times.** sam+0@, sam+1@ and sam+2@ each joined and signed as "Sam". Names that draw as nothing, such as U+3164 alone, are accepted too.
- **The counts can give a mark away.** A neighbor sees "Unacceptable to" go up as soon as another makes that mark.
- **Reopening erases the record that a version was sent.** Send version 1, reopen and freeze version 2. No page then says that version 1 went out, and reopening asks for no confirmation.
- **"The rest are fine" answers a paragraph that has only just arrived.** One that was proposed 1.5 s before the click was marked fine, so there's no warning about it before signing.
- **Any drag costs a set-aside paragraph its place.** With ¶1 to ¶4, set ¶1 aside, drag ¶4 above ¶3 and bring ¶1 back. The order is 2, 4, 3, 1. Putting the draft back does keep such a place.

### What was tried
All of it was on the built server, by HTTP and in Chromium.
- 120 random letters of 120 steps each, against a model written from the rules, with about 1,100 returns to a version and 340 suggestions, each checked against every possible draft. Only the last item above differed.
- A visitor, a neighbor and an admin at the editor's calls, a repeated call, extreme numbers, invitations that were disabled or withdrawn, and signers racing a freeze.
- Open screens and dialogs that a mark, a switch, a freeze, setting aside, sending or a takedown overtook. Real drags, and the longest names and words on a phone.
- Data from the first release, with copies and versions saved out of order, put back to each version. Then a kill and a restart.
- 50 versions, 60 paragraphs of 1,500 emoji, 60 long wordings of one paragraph, and 18 evenly disputed paragraphs, where the desk rightly said that its search was cut short.
- 300 neighbors who had each marked 60 wordings, all reloading their lists nonstop. No call failed, the slowest reload took 0.9 s, and a mark took about 0.1 s.

## 2027-01-08, second review, of f02cd56
This looked where the first didn't. It found two minor bugs, both in how the public letter is drawn. The code hasn't changed since the first, so those two bugs are still open.

### Bugs, worst first
**1. The printed letter has the site's buttons at its head.**
- Input: Ann Lee freezes a version, opens its public page and prints it, here to PDF in Chromium.
- Right: the sheet has the letter and its signatures, and none of the site's controls. The app delivers nothing, so this is the copy that goes to the town.
- Seen: above the dateline, page 1 reads "A Letter We Can Sign", "AL" and "Sign out". A visitor's copy has "Join or sign in". The words and all 60 signatures were printed correctly.

**2. A right-to-left paragraph that has a Latin name in it reads in the wrong order.**
- Input: propose and freeze `نطلب تركيب 3 مطبات في شارع Elm Street قبل نهاية العام.`, which is "We ask for 3 humps on Elm Street before the end of the year."
- Right: read from the right, it has the request, then "Elm Street", then the deadline. It was accepted, and neighbors sign the words that they see.
- Seen, on the public page in Chromium: read from the right, it has the period, the deadline, "Elm Street" and then the request. The saved words weren't affected.

### For the owner to decide
Each of these was seen. The first four are gaps that README.md or NOTES.md names.
- **An out-of-date suggestion can lose signers, with no warning.** The draft is ¶1, Bo insists on ¶2 and ¶3, and Cy and Di have marked ¶1 fine. The desk says "3 would sign if you" add both, and "Gains Bo". The editor presses that while her connection is down for a few seconds, and meanwhile Cy and Di reject both. It's carried out, and the likely signers go from Cy and Di to just Bo. Putting the draft back is refused when its figures have changed, but this isn't.
- **It can also leave a blank page.** The draft is ¶1 and ¶2, Bo rejects ¶2, and the desk suggests cutting it. On a slow connection, the editor switches ¶1 off and then presses "Make 1 switch". The draft ends up empty.
- **Staff can't tell which account made a false signature, so they can't disable it.** Mal Jones renames himself "Mayor Kim", signs, and changes his name back. "Remove a false name" shows only "Mayor Kim", and nobody at /people is called that. Disabling is the only thing that stops a removed name from being signed again.
- **A letter whose editor is disabled can't be closed.** It goes on taking signatures, and an admin is refused when marking it as sent. Staff can only take it down, which hides it.
- **No screen lets staff remove a name while a letter is down.** They have to make it public again first, even if that name is why it's down. Yet `moderation.signatures` still gives them its names and streets, though NOTES.md says that they "see only its draft".
- **The search in "Who stands where" skips the two status columns.** "Not yet", "Signed", "Likely" and "Wouldn't" each find nobody, though rows say just that. Sorting by "This draft" mixes "Yet to answer" in with "Wouldn't sign".

### What was tried
All of it was on the built server, by HTTP and in Chromium. Nothing panicked.
- Accounts: joining from a letter's page on a phone, odd addresses, an address that's taken or invited, staff acting on an admin's invitation, used and canceled reset links, changing a password, and the admin settings naming an existing member.
- Mail through a relay that refused, deferred or hung. Good mail wasn't held up. Mail that was waiting when the server was killed went out about five minutes after the restart.
- A session that ended under an open dialog, Back after signing out, a reload or a freeze while typing, and two tabs editing the title. No typing was lost, and nothing private showed.
- Marks and switches on a slow or dead connection, moving a paragraph by keyboard, and a double click on Disable.
- "What changed" with moved, edited, split and very long paragraphs. Script tags in a letter, and the first HTML that a visitor gets at private and malformed addresses.
- 300 simulated pages following a letter of 60 wordings for a minute, beside two real ones, with about 12 marks a second. No call failed, the slowest mark took 32 ms, the desk was under 0.8 s behind, and the server used 119 MB.
- One account's whole quota of 50 letters, each with 200 long wordings. Another neighbor's list of drafts still took 28 ms.
- A data file that was cut short or overwritten in the middle, and a missing folder, each of which the server refused to start on. A linked folder worked, and a second server on a folder that was in use served nothing.

Not tried: `stet release`, out/backup, running behind a proxy, and any browser but Chromium.
