# Loanword

A translation agency's memory. A manager enters past translations and each client's terms for sharing them, types in a job and assigns it. Beside each sentence, the freelancer sees the closest matches that those terms permit, with the words to change marked, and writes a translation. The manager can then send the finished job back, download it, or add it to the memory.

    ADMIN_EMAIL=you@example.com ADMIN_PASSWORD=a-long-password stet run --watch

Open http://127.0.0.1:8081 and sign in with those. Everyone else joins by an invitation from the People screen, and `stet run` prints the mail that has their link. The server starts with no settings too, but nobody can sign in until it has had those two once. Admins can demote or disable each other.

`stet test` runs the tests, and `stet prove` the proofs. They need Node 22.15 or later, and `stet test --scripts` needs Python 3 too. NOTES.md has the rules and the open questions.

## Limits
- A sentence has up to 1,000 characters, and a translation 3,000.
- A paste has up to 5,000 pairs, and a job up to 2,000 sentences. Each has up to 2,500,000 characters in all, in any script, counting tabs, spaces and line breaks. A longer one saves nothing.
- A dash directly before a number is read as its sign, so a list item that's typed as "-5 screws" reads as minus 5. Type "- 5 screws" instead.
- The app can't trace a lender's words that were copied from beside another sentence, or from a match that had gone by the time of the save. Nor does it follow a pair that's moved to another client after it was lent. A competitor can then be shown those words (NOTES.md, question 1).

## What's proved
A job *may use* a pair that's in its languages, unless the pair's client or one of its recorded lenders forbids that. src/consent.stet says so for the proofs, and shares no code with the server's own test.

- **Terms are saved as the manager gave them,** a new client shares nothing, and a typed or pasted pair never goes to another client than the one she chose (`clients.update`, `clients.add`, `memory.add`, `memory.add_batch`). That a new job or a corrected pair gets the chosen client is only tested.
- **A job draws on every pair that it may use, and on no other** (`access.borrow`).
- **A forbidden pair leaves no trace, and the same memory gives the same matches in the same order** (src/secrecy.stet). The reply depends only on which pairs the job may use, and not on any others, on their ids or on the order they were entered in. So do the answer to a save and the lenders that it records. That covers those two calls, and not the time or memory that they take.
- **Each sentence in a reply has its closest three matches and the right count** (`work.matches`, src/suggestions.stet, src/matching/). A match's number is the fewest words that must change, ties are broken as NOTES.md says, and each wording counts once. Cutting text into words, marking the changes and choosing a page's sentences are only tested.
- **A freelancer gets a job's matches and its text only for their own unfinished job** (`work.matches`, `work.sheet`), and isn't refused those matches. Only the ranks of a manager and above get more (`access.is_manager`).
- **A lender that a save records stays with that sentence.** A save records the other clients behind the three matches that the sentence then has, and no others (`work.write`). Those may not be the matches that the freelancer saw. That it saves the typed text is only tested. Each pair that a job adds to the memory has all the lenders of the sentences with its words (`handover.file`). If the client already has that pair, it keeps the lenders that it had.
- **A job that can be finished can be added to the memory.** Every sentence of a new job, and every translation when it's marked finished, is text that the memory can keep (`jobs.create`, `handover.finish`). Filing is refused only for a job that isn't finished or has changed, and leaves every such sentence in the memory (`handover.file`). Making its pairs can't panic. That the store then saves them is only tested.
- **No mutation breaks these** (src/rules.stet): only a manager changes a client, the memory or a job, except that a job's freelancer, and nobody else, finishes it. Only that freelancer writes in it, and only until then. It's finished only when no translation is blank. A job's client, languages and sentences never change, and nor do a pair's lenders. A sentence never loses a lender. They're also checked on every change.

The compiler also checks that only three functions in src/access.stet can unlock a pair's or a job's text. That doesn't cover an index, which may read its own rows. The one in src/state.stet keeps only a sentence's word count and whether it's translated. The proofs take Stet's store and sign-in on trust. Except where it says so above, they say nothing of a call that panics or runs out of memory.

## Checked on every change, and not proved
- Nothing refers to a client who doesn't exist: no pair, job, competitor or lender. A new release also checks that of the rows that it finds.
- Only a manager sets someone else's name.

## What's only tested
- Pairs that a job may not use can't use up its requests' memory. test/forbidden_memory.py gives one client more text than a request could hold, and carries out another's jobs on the built server.
- A manager can browse a memory that's larger than a request could hold (test/browse_memory.py).
- The whole path of a lender's words, through saves, filing, changes of terms and restarts. src/consent.tests compares the server with a plain model on generated steps.
- A number's sign and leading point count as part of its word, and are marked with it.
- Where a job's text is cut into sentences, and a paste into pairs.
- Someone who can no longer take jobs loses their unfinished ones.
- The limits on size. test/size_limits.py sends the built server the largest paste and job, in characters of every width, and then longer ones.
- No other call tells a freelancer of a forbidden pair or of another's job, and every manager's call refuses them.
- Everything on the page, and what happens with old screens, lost replies, races and crashes.

## Size
test/large_memory.py runs the built server with 20,000 pairs and a job of 2,000 sentences. A page of matches then takes about 70 ms, or just over a second if every sentence has 100 to 180 words (test/long_sentences.py). Sentences of 1,000 Chinese characters are far slower: a page of them took 9 seconds against only 200 such pairs. Each open job's page is worked out again after every save by anyone, so expect a memory that large to suit a handful of people typing at once, and not dozens. The server then manages about 25 saves a second. A job's matches and saves fail for lack of memory once it may draw on about 110,000 pairs of 25 words each, or 45,000 if they all resemble one of its sentences. Longer pairs reach that sooner. Pairs that it may not use don't count toward that, but 200,000 of them add about 20 ms. The store's files aren't encrypted.

## The code
Start at src/state.stet and src/rules.stet for the data, src/lending.stet for the terms, and src/access.stet for who sees what. src/consent.stet and src/secrecy.stet are only for proofs, and src/filing.stet turns a finished job into pairs. src/matching/ compares sentences, and the other files in src/ export what the screens in site/src/ call. share/ is used by both sides.

The page uses Stet's look, data_table, dialog, toasts, menus, combobox, shortcuts and icons. It leaves these parts, which might have fitted:
- extra/diff_view makes its own guess at what changed, so its marks could disagree with a match's count. The server marks the words that it counted.
- extra/panes would part the matches from their sentences, which have to stay level row by row.
- uploads isn't needed, since many pairs are pasted from a spreadsheet, which avoids guessing a file's encoding.

## Putting it online
Stet's pages are experimental, and `stet doc KNOWN.pages` lists their known bugs.

For a hosting service, run `stet release --verify --target x86_64-linux-gnu` and then `stet deploy docker`, which adds a Dockerfile and out/backup. Ship everything in out/, and give it these settings. `stet doc DEPLOY BACKUPS` has the rest.
- HOST=0.0.0.0 serves other machines, and PORT is 8080 by default. HOSTS lists the names that people call it by, separated by commas, such as notes.example.com or a router's nas.lan or nas.fritz.box. The server refuses any other, apart from an address or a local name such as localhost.
- STET_BEHIND_PROXY=https says that a proxy in front of it handles TLS. With no proxy, as on a local network, set it to `none`. Passwords and cookies then travel unencrypted. A proxy has to let through requests of up to 31 MB, or it will refuse a long paste itself.
- DATA is the folder that it saves in, which has to be on a disk that lasts. After the first start, set DATA_THERE=1, so that it won't start empty if that disk is missing. Back it up with `out/backup --from FOLDER --to NEW_FOLDER`, and never with cp.
- ADMIN_EMAIL and ADMIN_PASSWORD add an admin. Use an address that's yours, since its mail can reset the password. If no admin can sign in, a new address adds another.
- SMTP is the mail relay's HOST:PORT, and SMTP_LOGIN is user:password@HOST if it needs a login. MAIL_FROM is the sender's address, and SITE_URL is where a mail's links lead.
