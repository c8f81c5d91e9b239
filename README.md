# A Letter We Can Sign

This web app helps neighbors write an open letter to their town that as many of them as possible can sign. Anyone who has joined can propose a paragraph, or another wording of one, and mark each wording as essential, fine or unacceptable. The letter's editor switches wordings in and out of the draft, and sees who would sign it and who each switch would gain and lose. Once the editor freezes a version, neighbors sign those exact words, and anyone can read them.

## Try it
Start the app from this folder. It needs Stet, and Node 22.15 or later.

    stet run --watch

Open http://127.0.0.1:8081. You'll play three neighbors, Ann, Bo and Cy. Give each a browser profile of their own, or sign out and in again between turns.

1. **Join as each of them.** Press "Join or sign in" and then "Create an account". Enter an address such as ann@example.com, the name and a password such as `a-password`, and press "Join". No mail is sent on your own machine, so copy the code that `stet run` prints, and press "Join" again.
2. **As Ann, start a letter.** Press "Start a letter", give it the title "Slow down Elm Street", address it to "the Town Council", and press "Start the letter". That makes Ann its editor.
3. **As Ann, propose three paragraphs,** in this order, each with "Propose a paragraph".

   | Number | Short label | Paragraph |
   |-|-|-|
   | ¶1 | Opening | Cars go too fast. |
   | ¶2 | Humps | Build speed humps. |
   | ¶3 | Parking | Remove the parking. |

4. **Have everyone mark them.** Bo and Cy find the letter under "Drafts". Ann marks ¶1 "Essential". Bo marks ¶2 "Essential" and ¶3 "Unacceptable". Cy marks ¶3 "Essential". Each of them then presses "The rest are fine".
5. **As Ann, open "Editor's desk".** The draft is empty, so **0 of 3** would likely sign. Switch on ¶1, and that becomes **1 of 3**, who is Ann. The row for ¶2 says "Gains Bo", so switch that on too. Now **2 of 3** would likely sign, who are Ann and Bo. The row for ¶3 says "Gains Cy" and "Loses Bo", and the desk says that no other mix would have more likely signers.
6. **As Ann, freeze it.** Press "Freeze for signing" and then "Freeze version 1". The letter is now public, and has no names yet, since being a likely signer isn't signing.
7. **Sign it.** Ann presses "Sign version 1". Bo opens the letter, presses "Read and sign version 1", and does the same. Anyone can now find it under "Open letters", where it ends with **Signed by 2 neighbors**, Ann and Bo.

From there, the editor can print the letter and mark it as sent, freeze another version, or put the draft back to an earlier one. To mend or rephrase a paragraph, use "Propose other wording" in its menu, so that those who insist on it or reject it are asked again.

No admin is needed until someone has to be disabled or a letter taken down. The settings under "Putting it online" add one, who gives out roles at /people.

## Limits
**Names aren't checked.**
- Someone with many addresses can sign many times, and has a quota for each. One mailbox can join many times by + addresses, such as sam+1@ and sam+2@.
- Names and streets are whatever people type, and a name can be made of characters that draw as nothing.
- No screen shows which account made a signature, so staff may not know whom to disable for a false one.

**A count can mislead, or say too much.**
- Only an exact copy of a wording is refused. One that differs only in inner or unseen spaces is accepted.
- A near copy that's proposed as a new paragraph is unrelated to the original, and so is a copy that an earlier release saved. Those who rejected the original count as likely signers until they mark the copy, though they're told before signing that they haven't answered it.
- "The rest are fine" answers a wording that has only just appeared on the screen, whether or not it was read.
- Every neighbor sees the counts change at once, so in a small group people can guess who made a mark.
- The search for the best draft gives up on a tangled letter, such as one with 36 neighbors and 18 evenly disputed paragraphs. The desk then says that a better mix may exist.

**Some things can't be done or undone.**
- The app delivers nothing, so the editor has to take the letter to the town.
- Reopening a letter erases the record that a version was sent.
- An author who sets a wording aside and is then disabled blocks the way back to any version that has it.
- A disabled editor's letter can't be marked as sent, and goes on taking signatures.
- No screen removes someone else's name while a letter is down. Staff have to put it back up first, or make the call themselves.
- Any admin can demote or disable any other.
- Releases from before other wordings refuse this one's data, so going back to one takes a backup.

**The page has some rough edges.**
- The search in "Who stands where" skips its two status columns, so searching for "Signed" or "Likely" doesn't find those rows.
- A wording, title or background runs in the direction of its first letter, or from the left if it has none, and there's no way to choose otherwise. So an Arabic paragraph that begins with "Elm Street" runs from the left. Invisible direction characters in one still act on its own words, and in a form's field, a direction mark at the start counts as the first letter.
- It has been tried only in Chromium. Stet's pages are experimental, and `stet doc KNOWN.pages` lists their known bugs.

## What's proved
`stet prove` shows that the following holds for every input. The proofs are about what the server saves and replies, so they don't cover what the page draws. They cover the calls that don't panic, and trust Stet's store and sign-in. They go by what's saved about which letters are sent or taken down, and which accounts are disabled.

**The counts and names are right.** Someone is a likely signer exactly when the draft has each paragraph that they insist on in a wording that they marked essential, and no wording that they reject or that awaits their answer. A wording awaits their answer if they haven't marked it, and they insist on or reject another wording of its paragraph. So "Propose other wording" never wins over someone who rejects a paragraph until they accept the new words. The desk, "Who stands where" and each neighbor's own page are sent just what that rule gives, including who each switch would gain and lose, and what's in each person's way. Everyone who has marks is counted once, except that the editor's counts leave out disabled accounts.

**The editor's changes do what they say.** A switch changes only its own wording and any that it replaces. A moved paragraph goes where it's dropped, and all the others keep their order. Putting the draft back makes it read word for word as that version, and changes no mark, version, signature or heading. Adopting a suggestion or putting the draft back gives exactly the count, gains and losses that the editor's page sent back, and a refusal changes nothing. Those figures are checked on every call, as is that the saved version is whole, and that adopting leaves neither a blank page nor a letter that one more switch would improve.

**The suggestion is honest.** It has more likely signers than the draft, and no one switch that leaves a paragraph in would do better. Unless the desk says that a better mix may exist, no letter beats the suggestion, or the draft if there's no suggestion.

**A name goes only under the words that its owner signed.** A version has the words of the preview that the editor's page sent back, and never changes. Only signing adds a signature, under the signer's own name and on the newest version, so freezing brings none along. Before signing, a neighbor is told exactly where the version goes against their marks, and if they have any marks, what they haven't answered. A public page has just that version's words and signers, in the order that they signed, and the list of names to remove has the same order. Only its owner, the editor or staff can take a name off, and an owner who is signed in is never refused.

**No change that the server saves breaks the basic rules.** Only a letter's editor changes or freezes its draft, which never has a wording that's missing or set aside, or two of one paragraph. Nobody changes another's marks. A wording keeps its words and its paragraph, and a new one is never an exact copy of another in its letter. Only staff take a letter down, set someone else's name or leave them out of the count. Nobody starts more than 50 letters, proposes more than 200 wordings for one, or freezes more than 50 versions of one. These are also checked at run time, on each change. It's proved too that a new version is the draft word for word, in the editor's order, though that doesn't cover versions that an earlier release froze.

**The editor's screens are private.** The desk, "Who stands where", the suggestion and the forecast for putting the draft back refuse everyone else, and the refusal gives away nothing about anyone's marks. Just three functions can read marks. A version's public page depends only on what was frozen, signed, sent and taken down.

**Valid requests aren't turned away.** That's proved for the editor's screens and changes to the draft, for a neighbor's lists, and for marking, freezing, signing and removing a name. It's proved for a public page if the letter's version numbers have no gap, and for adopting a suggestion if it has at most 60 changes.

## What's only tested
`stet test --scripts` tests the rest, much of it by running the real page against the real server. src/readme.tests follows the example above. These things are tested and not proved:
- The screens show what the server sent, and send back the preview or the suggestion that's on the screen. Typed text runs its own way and reorders nothing around it, and a printed letter has just its words and signatures.
- The buttons for sending, taking down and disabling save the right thing.
- No other reply tells a neighbor or an admin who made a mark, or tells a visitor about a draft.
- Nobody is counted before they've made a mark.
- A valid request to start or retitle a letter, to propose a wording or set one aside, or to see the public letters or the warning before signing, is carried out.
- The limits of 20 proposals each and 60 wordings on offer are kept, and only whoever set a wording aside brings it back.
- A neighbor's list of wordings is in the editor's order, and putting the draft back leaves the other paragraphs in their places.
- A refusal gives the right reason, and any kind of space at a wording's ends is ignored when looking for a copy.
- On small letters the search finishes, does as well as trying every draft, and prefers a swap to a cut that suits the same people.
- The app copes with stale screens, people acting at once, lost replies, crashes and restarts.

Speed is measured by hand. With 300 neighbors who had each marked three of 60 wordings of the greatest length, the suggestion took about 90 ms, and the editor's other calls under 15 ms. With 5,900 more wordings set aside, the calls at the desk took up to about 30 ms, apart from the suggestion. Earlier trials found a suggestion that took 150 ms, when everyone had marked all 60, and 0.9 s for the editor's list for marking with 6,000 set aside.

## Finding your way in the code
NOTES.md has the rules, and AGENTS.md has the habits to keep. Start with src/stance.stet for who would sign, src/kinship.stet for how wordings differ from paragraphs, src/state.stet and src/rules.stet for what's saved, and src/access.stet for who may see it. src/facts.stet defines the terms that the proofs use. The screens are in site/src/. After changing a saved type, run `stet accept`.

## Stet's parts
The page uses the starter's look, sortable, data_table, diff_view, dialog, menus, toasts, avatar and icons. Two wordings are compared with the diff library and not diff_view, which shows a heavy rewording as one paragraph removed and another added. It leaves out tabs, because the editor's three screens each have an address and so are links, and tooltips, because the names behind a count have to be readable on a phone.

## Putting it online
For a hosting service, run `stet release --verify --target x86_64-linux-gnu` and then `stet deploy docker`, which adds a Dockerfile and out/backup. Ship everything in out/, and give it these settings. `stet doc DEPLOY BACKUPS` has the rest.
- HOST=0.0.0.0 serves other machines, and PORT is 8080 by default. HOSTS lists the names that people call it by, separated by commas, such as notes.example.com or a router's nas.lan or nas.fritz.box. The server refuses any other, apart from an address or a local name such as localhost.
- STET_BEHIND_PROXY=https says that a proxy in front of it handles TLS. With no proxy, as on a local network, set it to `none`. Passwords and cookies then travel unencrypted.
- DATA is the folder that it saves in, which has to be on a disk that lasts. After the first start, set DATA_THERE=1, so that it won't start empty if that disk is missing. Back it up with `out/backup --from FOLDER --to NEW_FOLDER`, and never with cp.
- ADMIN_EMAIL and ADMIN_PASSWORD add an admin. Use an address that's yours, since its mail can reset the password. If no admin can sign in, a new address adds another.
- SMTP is the mail relay's HOST:PORT, and SMTP_LOGIN is user:password@HOST if it needs a login. MAIL_FROM is the sender's address, and SITE_URL is where a mail's links lead.
