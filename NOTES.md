# Notes

## Open questions
There are none.

## Rules that always hold

### Who may see and do what
| Who | Sees | Does |
|-|-|-|
| A visitor | Only frozen versions, the names signed to them, and when a letter was sent | Joins |
| A neighbor | Also drafts, proposals, counts and their own marks | Starts a letter, proposes, marks, signs, and takes their name off |
| A letter's editor | Also who would sign that letter, which marks decide it, and whose answers are awaited | Switches and orders its paragraphs, freezes versions, puts the draft back to one, removes a false name, and records that it was sent |
| Staff and admins | What a neighbor does, and the accounts | Invite and disable people, remove a false name, and take a letter down |

- Whoever starts a letter is its editor, and only they change its draft or freeze it. The job can't be handed on, since people made their marks knowing who would see them.
- Only the letter's editor and I are shown which marks are mine, and nobody else can make, change or remove them.
- Nobody proposes a wording or starts a letter in my name.

### Wordings
- A wording never changes and is never deleted, a mark never carries over to another, and the same words can't be proposed again for that letter. So my mark is always about the words that I read.
- Wordings that come from one another are one paragraph, for good. No draft, suggestion or version ever has two of them.
- A draft has only wordings that were proposed for it, and aren't set aside.

### The forecast
- I count as a likely signer only if the draft has each paragraph that I insist on in a wording that I marked essential, and no wording that I rejected or that awaits my answer.
- A wording awaits my answer if I haven't marked it, and I insist on or reject another wording of its paragraph, even one that's set aside.
- The people that a switch, a suggestion or putting the draft back is said to gain and lose are exactly those who join and leave the likely signers when it's done. A switch is an addition, a cut or a swap.
- A suggestion is the best letter there is, or else the desk says that it may not be.

### Changing the draft
- Adopting a suggestion gives exactly the count, gains and losses that its card showed, name for name. It never leaves a blank page, or a draft that one more switch would improve without emptying it. Otherwise it's refused as out of date, and nothing is switched. A new mark, name or switch that leaves all of that true is no reason to refuse.
- A moved paragraph goes, with all its wordings, directly before the one that it's dropped above, or last if it's dropped at the end. So it follows any that are set aside in that gap. The others never change their order, even those that are set aside.
- Putting the draft back to a version makes it read word for word as that version, in one step. The version's paragraphs take its order among the places that they hold, and nothing else about the letter changes. It's refused if the count or the names that the editor was shown are no longer right. It's also refused while any of the version's wordings is set aside, since an author may withdraw their words, and the refusal names those.

### Versions and signatures
- A version has just the draft's paragraphs, in the words and the order that the editor saw, and never changes.
- My name is on a version only if I signed that version myself. Being a likely signer puts it nowhere, and each version starts with no signatures.
- Before I sign, I'm told of each wording in the version that I rejected, and once of each paragraph that I insist on which it lacks or words differently. If I have any mark on the letter, I'm also told the topics that I haven't answered, in the version's order, even those that have since been cut or set aside. Any neighbor may sign, whatever they're told.
- As long as I can sign in, I can take my name off, whatever has become of the letter. Nobody else can, but the editor and staff.
- Names are listed in the order that they were signed, on the letter and for removal alike. Removing one takes off just that account's signature on that version, even one that was made again meanwhile.

### Typed text
- Wherever a wording, title or background is shown, it runs in the direction of its own first letter.
- No name, topic or other typed text changes how the words around it read. So a name, topic, recipient or street is drawn without any invisible character that overrides, embeds or isolates a direction, such as U+202E.

## Other rules

### Proposing
- A letter's limit of 60 wordings is for all its paragraphs together, and leaves out those that are set aside. A neighbor's share of 20 counts those too, and so does the editor's of 200.
- A wording has up to 1,500 characters, and its label up to 40.
- A proposal is a copy if its wording, without the space at its ends, is letter for letter that of another of the letter's wordings, whatever its paragraph or topic. The refusal gives that one's number, preferring one that's on offer, and says if it's set aside. It keeps what was typed, and uses no quota.
- Any neighbor can propose another wording of a paragraph, from any wording of it that isn't set aside. It has the same topic, its own number and author, and no marks, and starts out of the draft.
- A paragraph's wordings on offer are shown together. The one in the draft leads, or else the earliest. The others show which words differ from it, and can also be read plainly.
- A wording that's out of the draft can be set aside by its author or the editor, and brought back only by whoever did that. It's then listed apart, and only for those two and for those who insist on it. They aren't likely signers until they change that mark, or the draft has another wording of it that they marked essential.
- A click outside a dialog that has fields doesn't close it. Cancel and Escape do, and discard what was typed.

### Marking
- Someone who has marked nothing on a letter isn't counted, and proposing a wording doesn't mark it. "Fine either way" is a mark, so nobody has to make a demand to be counted.
- A wording that someone hasn't answered doesn't keep them from counting, unless it awaits their answer. Under the likely signers, the desk says how many of them haven't answered all of the draft, unless that's none.
- Beside its promise of privacy, the page says that others may guess a mark from the counts, even to someone who has no marks yet.
- "The rest are fine" answers just the wordings that were on the screen, and never replaces a mark. It skips any that awaits my answer, even if my screen didn't show that yet.
- If I mark several wordings of a paragraph essential, any one of those will do, and my page says so.
- My page points out each wording on offer that awaits my answer, and its row at the desk names everyone whose answer it awaits. My own standing names it once, whether or not it's in the draft. Answering it is enough, even if the wording that I rejected has been set aside.
- My own standing and "Who stands where" tell apart a wording to cut, a paragraph to add or swap, and an answer that's awaited. They name each wording that would do, even one that's set aside. If I need a swap, and also reject the draft's wording or haven't answered it, they list both.

### The desk
- A new paragraph starts out of the draft, and last in order. Its wordings share one place, which it keeps while it's switched out or set aside.
- Switching in another wording of a paragraph that's in the draft swaps the two in one step, even from a screen or a suggestion that didn't show it as a swap.
- Of the drafts that have at least one paragraph, the desk suggests the one with the most likely signers, if that beats the present draft, and shows a swap as one change. Where a swap and a cut would suit the same people, a finished search keeps the paragraph. If it finds that only a blank page would do better, the desk says nothing.
- If the search is cut short with no suggestion, the desk says that no one switch would gain, but that a mix of several might. Where a blank page would gain, it says that only of switches that leave a paragraph in.
- Until the letter is sent, the desk offers to put the draft back to any of its versions, with the count, gains and losses by today's marks. If the draft already has just that version's wordings, in its order, it says so, and there's nothing to confirm.
- An empty draft can't be frozen, and nor can one whose title, recipient and paragraphs read the same as the newest version's, since that would only discard its signatures.

### Signing and sending
- A version that has been replaced is still public, with its own signatures.
- A signature has the account's name as it was shown at signing, and is refused if that has changed meanwhile. Changing that name later changes no letter.
- Whoever prints a version's public page gets the letter and its signatures, and nothing of the site's header, buttons or links. That's so even while a dialog is open over it.
- Marking a letter as sent closes its proposals, marks, draft and signing until the editor reopens it. Its newest version tells visitors when it was sent. People can still clear their marks.

### Moderating
- A letter that's taken down is hidden from everyone but staff. They see its draft but not its public pages, can list and remove its names, and can put it back up. Meanwhile a signer can take their name off at its address or on their account's page, which show none of its words.
- A disabled account's marks are left out of all that the editor sees. They stay in everyone else's counts, since a drop there would show staff what they were.
- A disabled person's signatures still stand. They can't sign in, so they ask the editor or staff to take their name off.
- Someone whose name was removed isn't notified, and can sign again unless they're disabled.
