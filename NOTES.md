# Notes

## Open questions
- Should removing a name be refused if its owner has taken it off and signed again while the editor was confirming? It isn't. The account's signature on that version is removed, even if it now has another name, and they can sign again.

## Rules that always hold

### Who may see and do what
| Who | Sees | Does |
|-|-|-|
| A visitor | Frozen versions, the names signed to them, and when a letter was sent | Joins |
| A neighbor | Also drafts, proposals, counts and their own marks | Starts a letter, proposes, marks, signs, and takes their name off |
| A letter's editor | Also who would sign that letter, which marks decide it, and whose answers are awaited | Switches and orders its paragraphs, freezes versions, puts the draft back to one, removes a false name, and records that it was sent |
| Staff and admins | Also the accounts, but nobody's marks | Invite and disable people, remove a false name, and take a letter down |

### The forecast
- I count as a likely signer only if the draft has each paragraph that I insist on in a wording that I marked essential, and no wording that I rejected or that awaits my answer.
- A wording awaits my answer if I haven't marked it, and I insist on or reject another wording of its paragraph, even one that's set aside.
- A switch is an addition, a cut or a swap. The people that one is said to gain and lose are exactly those who join and leave the likely signers when it's made.
- The people that putting the draft back to a version is said to gain and lose are exactly those who join and leave the likely signers when it's done.
- Right after I adopt a suggestion, no one switch that leaves a paragraph in the draft gains more than it loses.
- When I adopt a suggestion, I get exactly the count, gains and losses that I was shown, and never a blank page. Otherwise nothing changes.
- A suggestion is the best letter there is, or else the desk says that it may not be.
- Nobody else can make, change or remove my marks.
- Only the letter's editor and I are shown which marks are mine. Only the editor sees who would sign and whose answer a wording awaits, and other neighbors see counts.
- A wording never changes and is never deleted, and a mark never carries over to another. So my mark is always about the words that I read.
- Wordings that come from one another are one paragraph, for good.
- Words that I've marked can't be proposed again for that letter under a new number.
- Nobody proposes a paragraph or starts a letter in my name.

### The letter
- Any neighbor may start a letter, and is then its editor. The job can't be handed on, since people made their marks knowing who would see them.
- Only its editor changes a letter's draft or freezes a version of it.
- Moving one paragraph never changes the order of the others, even those that are set aside.
- A draft has only wordings that were proposed for it, and aren't set aside.
- No draft, suggestion or version ever has two wordings of one paragraph.
- A version has just the draft's paragraphs, in the words and the order that the editor saw.
- A frozen version never changes.
- Once the draft has been put back to a version, its paragraphs read word for word as that version's, in the same order.
- Putting the draft back changes no mark, version or signature.
- If I've marked a letter, I'm told before signing of every paragraph in that version that I rejected or haven't answered.
- My name is on a version only if I signed that version myself. Being a likely signer puts it nowhere.
- A signature never carries over: each version starts with none.
- As long as I can sign in, I can take my name off, whatever has become of the letter. Nobody else can, but the editor and staff.
- The names that the editor or staff can remove are the letter's own, in its order, and removing one takes off just that signature.
- Visitors see nothing of a letter but what was frozen, who signed it, and when it was sent.

### Typed text
- Wherever a wording, title or background is shown, it runs in the direction of its own first letter.
- No name, topic or other typed text changes how the words around it read.

## Other rules
- A neighbor is anyone who joins with an email address of their own. Names and streets aren't checked, so someone with many addresses can sign many times, and has a quota for each.
- A letter takes up to 60 wordings of all its paragraphs together, not counting those set aside. One neighbor may propose 20 in all, and its editor 200.
- One account may start 50 letters in all, and a letter may have 50 versions.
- Someone who has marked nothing on a letter isn't counted. "Fine either way" is a mark, so nobody has to make a demand to be counted.
- Proposing a paragraph doesn't mark it, and a wording that someone hasn't answered doesn't keep them from counting, unless it awaits their answer. Under the likely signers, the desk says how many of them haven't answered some paragraph in the draft, unless that's none.
- Every neighbor sees the counts change at once, and so may be able to guess a mark. The page says so beside its promise of privacy, even to someone who has no marks yet.
- "The rest are fine" answers just the wordings that were on the screen, and never replaces a mark. It skips any that awaits my answer, even if my screen didn't show that yet.
- If I mark several wordings of a paragraph essential, any one of those will do, and my page says so. One that I marked fine, or haven't answered, won't.
- My page points out each wording on offer that awaits my answer, and its row at the desk names everyone whose answer it awaits. My own standing names it once, whether or not it's in the draft.
- If I rejected a wording that has been set aside, each new wording of that paragraph still awaits my answer, and answering that one is enough.
- My own standing and "Who stands where" tell apart a wording to cut, a paragraph to add or swap, and an answer that's awaited. They name each wording that would do, even one that's set aside. If I need a swap, and also reject the draft's wording or haven't answered it, they list both.
- A new paragraph starts out of the draft, and last in order. One that's switched out and back in keeps its place, and so does one that's set aside and brought back. Its wordings share that place, and move together.
- A moved paragraph goes directly before the one that it's dropped above, or last if it's dropped at the end. Either way it follows any that are set aside in that gap.
- Switching in another wording of a paragraph that's in the draft swaps the two in one step, even from a screen or a suggestion that didn't show it as a swap.
- An empty draft can't be frozen, and nor can one that reads the same as the newest version, since that would only discard its signatures.
- The editor can put the draft back to any of the letter's versions, until it's sent. The desk first says how many would then be likely signers, and who that gains and loses, by today's marks. If the draft already has just that version's wordings, in its order, it says so, and there's nothing to confirm.
- In one step, that version's wordings go in and all others go out. Its paragraphs take its order, among the places that they hold. Other paragraphs keep their places, even those that are set aside. The title, recipient and background stay, and nothing is frozen.
- Putting the draft back is refused if the count or the names that the editor was shown are no longer right. It's also refused while any of the version's wordings is set aside, since an author may withdraw their words. The refusal names those.
- Only a letter's newest version takes signatures. Earlier ones stay public, each with its own.
- Any neighbor may sign, even one who marked nothing. If the version goes against their marks, they're told so first, and may still sign.
- If a version has a paragraph that I insist on, but in none of the wordings that I marked essential, I'm told that it's worded differently. If it lacks the paragraph, I'm told that. Either is said once, however many wordings I marked.
- Before signing, someone with any mark on the letter is told the topics that they haven't answered, in the version's order. That includes a paragraph that has since been cut or set aside. They may still sign. Someone with no marks is told of none.
- A name, topic, recipient or street is drawn without any invisible character that overrides, embeds or isolates a direction, such as U+202E. It's saved as it was typed.
- A click outside a dialog that has fields doesn't close it. Cancel and Escape do, and discard what was typed.
- Names are listed in the order that they were signed.
- Whoever prints a version's public page gets the letter and its signatures, and nothing of the site's header, buttons or links. That's so even while a dialog is open over it.
- A proposal is refused if its wording, without the space at its ends, is letter for letter that of another of the letter's wordings, whatever its paragraph or topic. The refusal gives that one's number, says if it's set aside, keeps what was typed and uses no quota. Copies that were already saved stay, and a refusal names one that's on offer if it can.
- Any neighbor can propose another wording of a paragraph, from any wording of it that isn't set aside. It has the same topic, its own number and author, and no marks, and starts out of the draft. Whatever is proposed as a new paragraph is one, however like another it reads, and so is each that an earlier release saved.
- A paragraph's wordings on offer are shown together. The one in the draft leads, or else the earliest. The others show which words differ from it, and can also be read plainly.
- A wording that's out of the draft can be set aside by its author or the editor, and brought back only by whoever did that. It's then listed apart, and only for those two and for those who insist on it. They aren't likely signers until they change that mark, or the draft has another wording of it that they marked essential.
- Of the drafts that have at least one paragraph, the desk suggests the one with the most likely signers, if that beats the present draft. If a finished search finds that only a blank page would, it says nothing.
- A suggestion shows a swap as one change. Where a swap and a cut would suit the same people, a finished search keeps the paragraph.
- On a tangled letter, such as one with 18 evenly disputed paragraphs, the search is cut short. The suggestion is then at least as good as any one switch, no further switch would improve it, and its card says that a better mix may exist. If there's none, the desk says that no one switch would gain, but that a mix of several might. Where a blank page would gain, it says that only of switches that leave a paragraph in.
- Adopting a suggestion is refused as out of date, and nothing is switched, if its card's count, gains or losses are no longer right, if it would leave the draft empty, or if one more switch would now improve it. A new mark or switch that does none of those is no reason. Gains and losses go by the names that were shown, so a change to one of those names is a reason.
- The app delivers nothing. Marking a letter as sent closes its proposals, marks, draft and signing until the editor reopens it. Its newest version tells visitors when it was sent. People can still clear their marks and take their names off.
- A signature has the account's name as it was shown at signing, and is refused if that has changed meanwhile. Changing that name later changes no letter.
- A letter that's taken down is hidden from everyone but staff, who see only its draft, and can put it back as it was. Meanwhile a signer can take their name off at its address or on their account's page, which show none of its words.
- A disabled account's marks are left out of all that the editor sees. They stay in everyone else's counts, since a drop there would show staff what they were. Its signatures stay.
- A disabled person can't sign in, so they ask the editor or staff to take their name off.
- Someone whose name was removed isn't notified, and can sign again unless they're disabled.
