# Notes

## Open questions
There are none.

## Rules that always hold

### Who may see and do what
| Who | Sees | Does |
|-|-|-|
| A visitor | Frozen versions, the names signed to them, and when a letter was sent | Joins |
| A neighbor | Also drafts, proposals, counts and their own marks | Starts a letter, proposes, marks, signs, and takes their name off |
| A letter's editor | Also who would sign that letter, and which marks decide it | Switches and orders its paragraphs, freezes versions, removes a false name, and records that it was sent |
| Staff and admins | Also the accounts, but nobody's marks | Invite and disable people, remove a false name, and take a letter down |

### The forecast
- I count as a likely signer only if the draft has every paragraph that I insist on, and none that I reject.
- The people that a switch is said to gain and lose are exactly those who join and leave the likely signers when it's made.
- Right after I adopt a suggestion, no one switch that leaves a paragraph in the draft gains more than it loses.
- A suggestion is the best letter there is, or else the desk says that it may not be.
- Nobody else can make, change or remove my marks.
- Only the letter's editor and I are shown which marks are mine. Only the editor sees who would sign, and other neighbors see counts.
- A paragraph's words never change and it's never deleted, so my mark is always about the words that I read.
- Words that I've marked can't be proposed again for that letter under a new number.
- Nobody proposes a paragraph or starts a letter in my name.

### The letter
- Any neighbor may start a letter, and is then its editor. The job can't be handed on, since people made their marks knowing who would see them.
- Only its editor changes a letter's draft or freezes a version of it.
- A draft has only paragraphs that were proposed for it, and aren't set aside.
- A version has just the draft's paragraphs, in the words and the order that the editor saw.
- A frozen version never changes.
- If I've marked a letter, I'm told before signing of every paragraph in that version that I rejected or haven't answered.
- My name is on a version only if I signed that version myself. Being a likely signer puts it nowhere.
- A signature never carries over: each version starts with none.
- As long as I can sign in, I can take my name off, whatever has become of the letter. Nobody else can, but the editor and staff.
- Visitors see nothing of a letter but what was frozen, who signed it, and when it was sent.

## Other rules
- A neighbor is anyone who joins with an email address of their own. Names and streets aren't checked, so someone with many addresses can sign many times, and has a quota for each.
- A letter takes up to 60 paragraphs, not counting those set aside. One neighbor may propose 20 in all, and its editor 200.
- One account may start 50 letters in all, and a letter may have 50 versions.
- Someone who has marked nothing on a letter isn't counted. "Fine either way" is a mark, so nobody has to make a demand to be counted.
- Proposing a paragraph doesn't mark it, and a paragraph that someone hasn't answered doesn't keep them from counting. Under the likely signers, the desk says how many of them haven't answered some paragraph in the draft, unless that's none.
- Every neighbor sees the counts change at once, and so may be able to guess a mark. The page says so beside its promise of privacy, even to someone who has no marks yet.
- "The rest are fine" answers just the paragraphs that were on the screen, and never replaces a mark.
- A new paragraph starts out of the draft, and last in order. One that's switched out and back in keeps its place.
- An empty draft can't be frozen, and nor can one that reads the same as the newest version, since that would only discard its signatures.
- Only a letter's newest version takes signatures. Earlier ones stay public, each with its own.
- Any neighbor may sign, even one who marked nothing. If the version goes against their marks, they're told so first, and may still sign.
- Before signing, someone with any mark on the letter is told the topics that they haven't answered, in the version's order. That includes a paragraph that has since been cut or set aside. They may still sign. Someone with no marks is told of none.
- A click outside a dialog that has fields doesn't close it. Cancel and Escape do, and discard what was typed.
- Names are listed in the order that they were signed.
- A proposal is refused if its wording, without the space at its ends, is letter for letter that of another of the letter's paragraphs, whatever its topic. The refusal gives that one's number, says if it's set aside, keeps what was typed and uses no quota. Copies that were already saved stay, and a refusal names one that's on offer if it can.
- Other wording for a paragraph is a new paragraph, with no marks.
- A paragraph that's out of the draft can be set aside by its author or the editor, and brought back only by whoever did that. It's then shown only to those two, and to those who insist on it, who aren't likely signers until they change that mark.
- Of the drafts that have at least one paragraph, the desk suggests the one with the most likely signers, if that beats the present draft. If a finished search finds that only a blank page would, it says nothing.
- On a tangled letter, such as one with 18 evenly disputed paragraphs, the search is cut short. The suggestion is then at least as good as any one switch, no further switch would improve it, and its card says that a better mix may exist. If there's none, the desk says that no one switch would gain, but that a mix of several might. Where a blank page would gain, it says that only of switches that leave a paragraph in.
- If the marks or the draft have changed since a suggestion was shown, so that one more switch would now improve it, adopting it is refused as out of date, and nothing is switched.
- The app delivers nothing. Marking a letter as sent closes its proposals, marks, draft and signing until the editor reopens it. Its newest version tells visitors when it was sent. People can still clear their marks and take their names off.
- A signature has the account's name as it was shown at signing, and is refused if that has changed meanwhile. Changing that name later changes no letter.
- A letter that's taken down is hidden from everyone but staff, who see only its draft, and can put it back as it was. Meanwhile a signer can take their name off at its address or on their account's page, which show none of its words.
- A disabled account's marks are left out of all that the editor sees. They stay in everyone else's counts, since a drop there would show staff what they were. Its signatures stay.
- A disabled person can't sign in, so they ask the editor or staff to take their name off.
- Someone whose name was removed isn't notified, and can sign again unless they're disabled.
