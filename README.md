# A Letter We Can Sign

Neighbors write an open letter to their town together. They propose paragraphs, and mark each one as essential, fine or unacceptable. The letter's editor switches paragraphs in and out, and sees who would sign, who each switch would gain and lose, and which switches together would win the most. Once the editor freezes a version, neighbors sign those exact words and anyone can read them.

    stet run --watch    # serves it at http://127.0.0.1:8081, and needs Node 22.15 or later
    stet test
    stet prove

Create an account with the code that `stet run` prints, and start a letter. That makes you its editor. No admin is needed until someone has to be disabled or a letter taken down: the settings below add one, who gives out roles at /people. Admins can demote or disable each other.

NOTES.md has the rules and the open questions. To read the code, start with src/stance.stet for who would sign, src/state.stet and src/rules.stet for what's saved, and src/access.stet for who may see it. The screens are in site/src/. After changing a saved type, run `stet accept`.

## What's proved
For any one neighbor's marks and any draft:
- They're a likely signer exactly when the draft has all of their essential paragraphs, and none that they reject.
- A switch is said to gain or lose them exactly when making it would.

Fetching everyone's marks, adding up those answers and drawing them is only tested.

For every change that the server can save:
- A signature is only ever made by its own account, under that account's name. Only they, the editor or staff can remove it, and their own request to remove it is never refused.
- A signature goes only on a version that was already frozen, so freezing brings none along.
- Only a letter's editor switches its paragraphs or freezes it, and a frozen version never changes.
- Nobody changes another's marks, or a paragraph's words.

Marks are private rows, which the compiler lets just three functions read. The one that says whose they are is proved to refuse everyone but the letter's editor.

## What's only tested
Everything else, including the whole page. In particular:
- A version has the words that the editor saw, and its page lists its own signers and no others.
- No reply tells another neighbor or an admin who made a mark, or tells a visitor about a draft. Counts are shown, so in a small group people can still guess.
- The suggested draft is the best one. That's compared with trying every draft of four paragraphs.
- Stale screens, people acting at once, lost replies, crashes and restarts.

The server hasn't been tried under load.

## Stet's parts
The page uses the starter's look, sortable, data_table, diff_view, dialog, menus, toasts, avatar and icons. It leaves out tabs, because the editor's three screens each have an address and so are links, and tooltips, because the names behind a count have to be readable on a phone.

## Putting it online
Stet's pages are experimental, and `stet doc KNOWN.pages` lists their known bugs.

For a hosting service, run `stet release --verify --target x86_64-linux-gnu` and then `stet deploy docker`, which adds a Dockerfile and out/backup. Ship everything in out/, and give it these settings. `stet doc DEPLOY BACKUPS` has the rest.
- HOST=0.0.0.0 serves other machines, and PORT is 8080 by default. HOSTS lists the names that people call it by, separated by commas, such as notes.example.com or a router's nas.lan or nas.fritz.box. The server refuses any other, apart from an address or a local name such as localhost.
- STET_BEHIND_PROXY=https says that a proxy in front of it handles TLS. With no proxy, as on a local network, set it to `none`. Passwords and cookies then travel unencrypted.
- DATA is the folder that it saves in, which has to be on a disk that lasts. After the first start, set DATA_THERE=1, so that it won't start empty if that disk is missing. Back it up with `out/backup --from FOLDER --to NEW_FOLDER`, and never with cp.
- ADMIN_EMAIL and ADMIN_PASSWORD add an admin. Use an address that's yours, since its mail can reset the password. If no admin can sign in, a new address adds another.
- SMTP is the mail relay's HOST:PORT, and SMTP_LOGIN is user:password@HOST if it needs a login. MAIL_FROM is the sender's address, and SITE_URL is where a mail's links lead.
