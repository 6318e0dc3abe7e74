# Loanword

A translation agency's memory. A manager enters past translations and each client's terms for sharing them, types in a job and assigns it. Beside each sentence, the freelancer sees the closest matches that those terms permit, with the words to change marked, and writes a translation. The manager can then send the finished job back, download it, or add it to the memory.

    ADMIN_EMAIL=you@example.com ADMIN_PASSWORD=a-long-password stet run --watch

Open http://127.0.0.1:8081 and sign in with those. Everyone else joins by an invitation from the People screen, and `stet run` prints the mail that has their link. The server starts with no settings too, but nobody can sign in until it has had those two once. Admins can demote or disable each other.

`stet test` runs the tests, and `stet prove` the proofs. They need Node 22.15 or later, and `stet test --scripts` needs Python 3 too. NOTES.md has the rules and the open questions.

## Limits
- A sentence has up to 1,000 characters, and a translation 3,000.
- A paste has up to 5,000 pairs, and a job up to 2,000 sentences. Each has up to 2,500,000 characters in all, in any script, counting tabs, spaces and line breaks. A longer one saves nothing.
- A dash directly before a number is read as its sign, so a list item that's typed as "-5 screws" reads as minus 5. Type "- 5 screws" instead.
- The app can't trace a lender's words that were copied from beside another sentence, or from a match that had gone by the time of the save.

## What's proved
- **A forbidden pair leaves no trace in a job's matches.** Adding one changes nothing in the reply, so neither a count nor an order (src/secrecy.stet). That covers what's sent, and not how long it takes.
- **Every pair that's opened for a job is allowed** by its client, and by each lender that's recorded on it (`access.borrow`). Recording those lenders is only tested, and so is that an allowed pair does get through.
- **A freelancer gets matches only for their own unfinished job** (`work.matches`). Telling a manager from a freelancer is only tested.
- **A match's number is the fewest words that must change, the closest come first, and no wording that's close enough is missed** among the pairs that were opened (src/matching/). Cutting text into words, breaking ties, keeping the first three and marking the changes are only tested.
- **No mutation breaks these** (src/rules.stet): only a manager changes a client, the memory or a job, except that a job's freelancer, and nobody else, finishes it. Only that freelancer writes in it, and only until then. It's finished only when the store's index counts no blank translation, though the index is only tested. A job's client, languages and sentences never change, and nor do a pair's lenders.

The compiler also checks that only three functions in src/access.stet can unlock a pair's or a job's text. The proofs take Stet's store and sign-in on trust.

## What's only tested
- The order of matches is the same after a restart, and whatever order the pairs were entered in.
- A number's sign and leading point count as part of its word, and are marked with it.
- The limits on size. test/size_limits.py sends the built server the largest paste and job, in characters of every width, and then longer ones.
- No other call tells a freelancer of a forbidden pair or of another's job, and every manager's call refuses them.
- Nothing refers to a deleted client. The server also checks that on every change, except for a newly recorded lender.
- Everything on the page, and what happens with old screens, lost replies, races and crashes.

## Size
test/large_memory.py runs the built server with 20,000 pairs and a job of 2,000 sentences. A page of matches then takes about 60 ms. Each open job's page is worked out again after every save by anyone, so expect a memory that large to suit a handful of people typing at once, and not dozens. That load hasn't been tried. A job's matches fail for lack of memory once it may draw on about 110,000 pairs of 25 words each, or 45,000 if they all resemble one of its sentences. Longer pairs reach that sooner. The store's files aren't encrypted.

## The code
Start at src/state.stet and src/rules.stet for the data, src/lending.stet for the terms, and src/access.stet for who sees what. src/matching/ compares sentences, and the other files in src/ export what the screens in site/src/ call. share/ is used by both sides.

The page uses Stet's look, data_table, dialog, toasts, menus, combobox, shortcuts and icons. It leaves these parts, which might have fitted:
- extra/diff_view makes its own guess at what changed, so its marks could disagree with a match's count. The server marks the words that it counted.
- extra/panes would part the matches from their sentences, which have to stay level row by row.
- uploads isn't needed, since many pairs are pasted from a spreadsheet, which avoids guessing a file's encoding.

## Putting it online
Stet's pages are experimental, and `stet doc KNOWN.pages` lists their known bugs.

For a hosting service, run `stet release --verify --target x86_64-linux-gnu` and then `stet deploy docker`, which adds a Dockerfile and out/backup. Ship everything in out/, and give it these settings. `stet doc DEPLOY BACKUPS` has the rest.
- HOST=0.0.0.0 serves other machines, and PORT is 8080 by default. HOSTS lists the names that people call it by, separated by commas, such as notes.example.com or a router's nas.lan or nas.fritz.box. The server refuses any other, apart from an address or a local name such as localhost.
- STET_BEHIND_PROXY=https says that a proxy in front of it handles TLS. With no proxy, as on a local network, set it to `none`. Passwords and cookies then travel unencrypted. A proxy has to let through requests of up to 31 MB, or it will refuse a long paste itself.
- DATA is the folder that it saves in, which has to be on a disk that lasts. After the first start, set DATA_THERE=1, so that it won't start empty if that disk is missing. Back it up with `out/backup --from FOLDER --to NEW_FOLDER`, and never with cp.
- ADMIN_EMAIL and ADMIN_PASSWORD add an admin. Use an address that's yours, since its mail can reset the password. If no admin can sign in, a new address adds another.
- SMTP is the mail relay's HOST:PORT, and SMTP_LOGIN is user:password@HOST if it needs a login. MAIL_FROM is the sender's address, and SITE_URL is where a mail's links lead.
