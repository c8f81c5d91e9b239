# A Letter We Can Sign

Neighbors write an open letter to their town together. They propose paragraphs and other wordings of them, and mark each wording as essential, fine or unacceptable. The letter's editor switches paragraphs in and out or swaps their wordings, and sees who would sign, who each switch would gain and lose, and which switches together would win more. Once the editor freezes a version, neighbors sign those exact words and anyone can read them. If an earlier version was better, the editor can put the draft back to it, after seeing who that would gain and lose.

    stet run --watch    # serves it at http://127.0.0.1:8081, and needs Node 22.15 or later
    stet test
    stet prove

Create an account with the code that `stet run` prints, and start a letter. That makes you its editor. No admin is needed until someone has to be disabled or a letter taken down: the settings below add one, who gives out roles at /people. Admins can demote or disable each other.

To mend or rephrase a paragraph, use "Propose other wording" in its menu, so that those who insist on it or reject it are asked again. Only an exact copy is refused. A near copy that's proposed as a new paragraph is unrelated to the original, so those who rejected the original count as likely signers until they mark it. So is a copy that an earlier release saved. Either way, they're told before signing that they haven't answered it.

A wording, title or background runs in the direction of its own first letter, or from the left if it has none. That's the whole rule, and so a limit: an Arabic paragraph that begins with "Elm Street" runs from the left, and there's no way to choose otherwise. Invisible direction characters in one still act on its own words, and in a form's field, a direction mark at the start counts as the first letter.

NOTES.md has the rules and the open questions. To read the code, start with src/stance.stet for who would sign, src/kinship.stet for which wordings are one paragraph, src/state.stet and src/rules.stet for what's saved, and src/access.stet for who may see it. The screens are in site/src/. After changing a saved type, run `stet accept`. Releases from before other wordings refuse this one's data, so going back to one takes a backup.

## What's proved
The proofs are about what the server saves and replies, and src/facts.stet defines their terms. They share these limits:
- They stop at the reply, so what the page draws is only tested.
- They cover the calls that don't panic, and they trust Stet's store and sign-in.
- They go by what's saved about which letters are sent or taken down, and which accounts are disabled. That the buttons for those save the right thing is only tested.

Where a reply is proved right, it's also proved that a valid request gets one. That's only tested for the list of public letters and the warning before signing. For a public page, it supposes that the letter's version numbers have no gap.

**Who would sign** (src/stance.stet, desk.stet, letters.stet, paragraphs.stet and roll.stet). A switch is an addition, a cut or a swap.
- Someone is a likely signer exactly when the draft has each paragraph that they insist on in a wording that they marked essential, and no wording that they reject or that awaits their answer. A wording awaits their answer if they haven't marked it, and they insist on or reject another wording of its paragraph.
- Someone who isn't a likely signer is told exactly which wordings are in the way, and whether each needs a cut, an addition, a swap or their answer.
- "Propose other wording" never makes a likely signer of someone who rejects that paragraph, until they accept the new words. Words that are proposed as a new paragraph aren't covered, however alike they are.
- Another wording belongs to the paragraph that it was proposed from, which wasn't set aside, and has its topic. Proposing it changes no marks and no draft.
- Everyone who has marked a letter is counted once, until they clear their marks. That nobody is counted before they've made a mark is only tested. The editor's counts leave out disabled accounts, and other people's don't.
- The desk names exactly the likely signers and the rest, and counts the likely signers who haven't answered all of the draft. It has a switch for each wording that isn't set aside, naming exactly who making that switch would gain and lose, and whose answer the wording awaits. Making a switch changes nothing in the draft but that wording, and any that it replaces.
- A neighbor's list has just the letters that they may read. The counts that they're sent are right, and so are their own standing, marks and awaited answers.
- "Who stands where" has one row for each person that the desk counts, with just what they need added, swapped and cut, the draft's wordings that await their answer, and whether they've signed the newest version.

**Moving a paragraph** (src/desk.stet)
- It goes directly before the one that it's dropped above, or last if it's dropped at the end. All the others keep their order, even those that are set aside, and nothing goes in or out of the draft.

**The suggestion** (src/common_ground.stet and suggestions.stet)
- It's never a blank page, never has two wordings of a paragraph, and lists a swap as one change. It has more likely signers than the draft. If nothing has changed meanwhile, it can be adopted. That supposes at most 60 wordings on offer, which is only tested.
- No one switch that leaves a paragraph in would do better, whether it's made to the draft or to the suggested letter.
- Adopting it gives exactly the count, gains and losses that the editor's page sent back, never leaves a blank page, and leaves no such switch that gains more than it loses. Those are checked on every call, so a suggestion that has gone out of date is refused, and a refusal changes nothing. New marks that leave all of that true are no reason to refuse.
- If the search finishes, no letter beats the suggestion, and there's a suggestion whenever some letter beats the draft. If it gives up, as it can with 36 neighbors and 18 evenly disputed paragraphs, the desk says that a better mix may exist. That it finishes on small letters is only tested.
- When the desk says that no other mix would have more likely signers, none would.

**The letter** (src/freezing.stet, signing.stet, published.stet and moderation.stet)
- A version has the words of the preview that the editor's page sent back.
- A version's public page has that version's words, and exactly its own signers. Only the newest says that it was sent. The counts in its history and in the list of public letters are each version's own. A letter that's taken down has no public page, and isn't listed.
- Before signing, a neighbor is told exactly which of the version's wordings they reject, and which of their essential paragraphs it lacks or words differently. If they have any mark on the letter, they're also told which of its paragraphs they haven't answered, in its order.
- A mark or a signature is saved as it was given, and a signature has the name that the signer's page sent. "The rest are fine" replaces no mark and skips just the wordings that await an answer, and marking one letter changes no marks on another.
- Once you're signed in, taking your name off, or clearing your marks, is never refused.
- Only signing adds a signature. Only taking your name off or removing a false one takes one away, and then just that account's, on that version.
- A letter's names are in the order that they were signed. "Remove a false name" is sent just those names, in that order, each with its own signer. Only the editor and staff can get that list or remove someone else's name.

**Putting the draft back** (src/restoring.stet)
- The draft's paragraphs then read word for word as that version's, in the same order. That the saved version has one wording of each of its paragraphs, and just their words, is checked on every call.
- The count, gains and losses that the editor confirms are exactly those that result. That's checked on every call, and confirming is refused if they've gone out of date.
- The desk's count, gains and losses are right by today's marks, and it says that the draft already matches exactly when that has just the version's wordings, in its order.
- It changes no mark, version, signature, title, recipient or background, and no other letter. A refusal changes nothing.
- Only the editor can ask or confirm, and only on a letter that isn't sent or taken down, for a version that exists and has no wording set aside. The only other refusal is for confirming figures that are out of date.

**Every change that the server can save** (src/state.stet and rules.stet)
- A signature is only ever made by its own account, under that account's name. Only they, the editor or staff can remove it.
- A signature goes only on the newest version, once that's already frozen, so freezing brings none along.
- Only a letter's editor switches its paragraphs or freezes it, and a frozen version never changes.
- A draft never has a wording that's missing or set aside, or two of one paragraph.
- Nobody changes another's marks. A wording's words never change, and nor does the paragraph that it belongs to.
- A new wording is never an exact copy of another in its letter, even one that's set aside. Space at the ends doesn't count, and which characters are space is only tested.
- Only staff set someone else's name, take a letter down, or leave someone else out of the count.
- Nobody starts more than 50 letters, proposes more than 200 wordings for one, or freezes more than 50 versions of one.
- A new version has the letter's title and recipient, and just the draft's paragraphs, in one wording each, word for word and in the editor's order. It records which wordings those were.

All but the last of those are also checked at run time, on each change. The last doesn't cover versions that an earlier release froze.

**What stays private** (src/privacy.stet)
- The desk, "Who stands where", the suggestion and the forecast for putting the draft back refuse everyone but the letter's editor, and a refusal gives away nothing about anyone's marks.
- Just three functions can read marks: one for your own, one for the editor's names and one for the counts. That no other reply tells a neighbor or an admin who made a mark is only tested. Counts are shown, so in a small group people can still guess.
- A version's public page, or its refusal, depends only on what was frozen, signed, sent and taken down.

## What's only tested
Everything else, including the whole page. In particular:
- The screens show what the server sent, with a paragraph's wordings together and their differences picked out, and the preview or suggestion that's sent back is the one on the editor's screen.
- Wordings, titles and backgrounds run their own way, and no typed text reorders the words around it. test/word_order.mjs measures that in Chromium.
- A printed letter has just its words and its signatures, in Chromium.
- No reply tells a visitor about a draft. That's proved just for a version's public page.
- The order of a neighbor's list of paragraphs, the limits of 20 proposals each and 60 on offer, who may bring a paragraph back, and the list of your signatures on letters that are taken down.
- A valid request to start or retitle a letter, or to propose a paragraph or another wording or set one aside, is carried out. What's proposed as a new paragraph starts with no other wordings.
- Putting the draft back leaves the other paragraphs in their places, and its refusals give the right reason.
- The refusal of a copy names the right paragraph, and says if it's set aside.
- On small letters, the desk's advice is as good as trying every draft, and it prefers a swap to a cut that suits the same people.
- Stale screens, people acting at once, lost replies, crashes and restarts.

By hand, with 300 neighbors who each marked three of 60 wordings, the suggestion took about 35 ms, and the rest of the desk 5 to 10 ms. The slowest suggestion that was found took about 150 ms, when they had marked all 60. With 6,000 more wordings set aside, the editor's list for marking took 0.9 s. Putting the draft back to a version of 60 paragraphs took about 6 ms, or 15 ms with those set aside. With those set aside and 300 signatures, a move took about 20 ms, adopting a suggestion under 30 ms, and the list of names to remove about 10 ms. In a review, 300 simulated pages followed a letter's changes, and the desk was under 0.8 s behind.

## Stet's parts
The page uses the starter's look, sortable, data_table, diff_view, dialog, menus, toasts, avatar and icons. Two wordings are compared with the diff library and not diff_view, which shows a heavy rewording as one paragraph removed and another added. It leaves out tabs, because the editor's three screens each have an address and so are links, and tooltips, because the names behind a count have to be readable on a phone.

## Putting it online
Stet's pages are experimental, and `stet doc KNOWN.pages` lists their known bugs.

For a hosting service, run `stet release --verify --target x86_64-linux-gnu` and then `stet deploy docker`, which adds a Dockerfile and out/backup. Ship everything in out/, and give it these settings. `stet doc DEPLOY BACKUPS` has the rest.
- HOST=0.0.0.0 serves other machines, and PORT is 8080 by default. HOSTS lists the names that people call it by, separated by commas, such as notes.example.com or a router's nas.lan or nas.fritz.box. The server refuses any other, apart from an address or a local name such as localhost.
- STET_BEHIND_PROXY=https says that a proxy in front of it handles TLS. With no proxy, as on a local network, set it to `none`. Passwords and cookies then travel unencrypted.
- DATA is the folder that it saves in, which has to be on a disk that lasts. After the first start, set DATA_THERE=1, so that it won't start empty if that disk is missing. Back it up with `out/backup --from FOLDER --to NEW_FOLDER`, and never with cp.
- ADMIN_EMAIL and ADMIN_PASSWORD add an admin. Use an address that's yours, since its mail can reset the password. If no admin can sign in, a new address adds another.
- SMTP is the mail relay's HOST:PORT, and SMTP_LOGIN is user:password@HOST if it needs a login. MAIL_FROM is the sender's address, and SITE_URL is where a mail's links lead.
