# Loanword

A translation agency's memory. A manager enters past translations and each client's terms for sharing them, types in a job and assigns it. Beside each sentence, the freelancer sees the closest matches that those terms permit, with the words to change marked, and writes a translation. They can also fill in every sentence that has been translated before, and then check those. The manager sees how much of a job is known text, to quote from. She can send the finished job back, download it, or add it to the memory. She can also reverse a client's pairs, for its jobs in the other direction.

    ADMIN_EMAIL=you@example.com ADMIN_PASSWORD=a-long-password stet run --watch

Open http://127.0.0.1:8081 and sign in with those. Everyone else joins by an invitation from the People screen, and `stet run` prints the mail that has their link. The server starts with no settings too, but nobody can sign in until it has had those two once. Admins can demote or disable each other.

`stet test` runs the tests, and `stet prove` the proofs. They need Node 22.15 or later, the tests of the terms form and one of the layout need Chromium, and `stet test --scripts` needs Python 3 too. slow/huge_memory.py is run by hand, as its top says. test/play.sh starts Chromium through support/chromium.sh, whose top says why. NOTES.md has the rules.

## Limits
### Size and time
- A sentence has up to 1,000 characters, and a translation 3,000.
- A paste has up to 5,000 pairs, and a job up to 2,000 sentences. Each has up to 2,500,000 characters in all, in any script, counting tabs, spaces and line breaks. A longer one saves nothing.
- One press of "Add reversed pairs" adds up to 5,000. A pair whose translation has over 1,000 characters can't be reversed.
- Moving a pair saves again all that was written from it, and is refused if that comes to over 256 MB. That's roughly 30,000 translations of 3,000 characters, or ten times as many ordinary ones.
- A job's matches and saves take longer as the memory grows. Any call fails at 30 seconds, and a change that takes over 10 can be dropped when others are waiting. So with 300,000 pairs of 90 Russian words, a freelancer got no matches and couldn't save, though 150,000 worked. See Size, below.

### Where a client's words can reach its competitor
The app can't trace them in these cases:
- A copy of a match was put in another sentence and reworded before it was saved, even by one word, or was taken from another job. The same goes for one that's copied from an earlier freelancer's translation, once the match has gone.
- A translation was saved before the app recorded which pairs it was written beside. It keeps its lenders, but gains none when such a pair is moved. Nor is there a record of the matches that were shown before then.
- A pair is deleted and entered again under another client. That's a new pair, and what was written from the old one doesn't follow it. Correct the pair's client instead.
- A pair's reverse is typed or pasted by hand. That's a new pair too, with no lenders, and reversing leaves it as it is. Delete it, and use "Add reversed pairs".

These need a manager's care:
- Two clients' names can look the same, as with a double or a no-break space, and naming one as a competitor doesn't bar the other. Look for a client before adding it.
- "Choose a freelancer" shows no addresses, so invite two people who have one name under names that differ.
- Its warning about competitors misses a job that's sent back, and a freelancer who was shown the competitor's matches in a third client's job. Look at their other jobs first.

### Putting a mistake right
- **A wrong client, after reversing.** Moving a reversed pair leaves its original as it is, so the new client's competitors are still shown the original. Instead, move the original, which is the older of the two and further down the Memory screen. Then delete the reverse, and press "Add reversed pairs" for the right client. If the reverse is moved too, the wrong client keeps a say in it, which can keep it from the right client's own jobs.
- If the move is refused because the right client already has that pair, delete the wrong client's pair and its reverse too. What was written from them isn't put on the right client's terms.
- **A paste under the wrong client** is lent on that client's terms at once, and its pairs can only be moved one at a time. Turn off that client's reuse until they are, which keeps them from all jobs but its own. Deleting them is quicker, a page at a time, but loses track of what was written from them.
- **A wrong translation, after reversing.** Correct both pairs. Otherwise reversing back adds the mistake again, and the sentence is no longer filled because its matches disagree.
- A pair that's ticked and then corrected can't be deleted until it's unticked and ticked again.
- A pair that an earlier release saved with a dropped apostrophe, or with only a control character on one side, stays in use until it's corrected or deleted.

### Text and matches
- A paste is refused, as if a row didn't have two columns, when one cell has a line break and another has a straight double quote that the spreadsheet left as it was. Paste those rows separately.
- German is cut into sentences after an ordinal or "Abs.", as in "am 3. Mai". The preview shows that. Put each sentence on a line, and tick "Each line is one sentence".
- A dash directly before a number is read as its sign, so a list item that's typed as "-5 screws" reads as minus 5. Type "- 5 screws" instead.
- Some different amounts are called "Same words, not exact", with nothing marked: 5′ and 5″, "5 mW" and "5 MW", "(40)" or "40-" and "40", and "-USD 40" and "USD 40". So are "Maße" and "Masse". They never fill, so read such a match before using it.
- Punctuation with no space beside it can count as a change, and cost a short sentence its match, as between "5-10" and "5–10", or "Stop,then" and "Stop, then". Type the job as the memory has it. In Turkish, "İlk" and "ilk", or "IŞIK" and "ışık", count as a change too.
- Undo lasts ten seconds. If a freelancer tries a second match after that, it gives back the first match, so they should copy their own words first.
- A sentence whose fill was withdrawn keeps that fill's lenders, even if someone who never saw it translates it. So its own client's jobs may not get the new pair. If it owes them nothing, delete the pair and type it in again.

## What's proved
A pair's *lenders* are the clients whose matches it was written beside. A job *may use* a pair that's in its languages, unless the pair's client or one of its lenders forbids that. src/consent.stet says so for the proofs, and shares no code with the server's own test.

These gaps apply to all the rules below:
- The proofs go by the lenders that are on record. Limits, above, lists the cases in which a client's words aren't traced.
- Most say what a call does if it goes through, and not that it will. Unless a rule says otherwise, they don't cover a call that panics, or runs out of time or memory.
- Cutting text into words is only tested, and so is telling that two texts have the same words.
- They're about the server, and not the page. They take Stet's store and sign-in on trust.

### Terms and access
- **Terms are saved as the manager's page sent them,** and a new client shares nothing (`clients.update`, `clients.add`). That the page sends what its form shows is only tested.
- **A typed or pasted pair only goes to the client that her page sent** (`memory.add`, `memory.add_batch`). That its text is kept as she gave it is only tested, and so is the client of a new job or a corrected pair.
- **A freelancer gets a job's text and matches only for their own unfinished job** (`work.matches`, `work.sheet`). Only managers and admins get more (`access.is_manager`).

### Matches
- **A job draws on every pair that it may use, and on no other** (`access.borrow`, `suggestions.shortlists`).
- **A pair that a job may not use leaves no trace in it** (src/secrecy.stet). It makes no difference to the matches, the count for a quote or a page's sentences, or to what opening a page, saving, filling and accepting do. That doesn't cover how long they take.
- **The same usable pairs give the same matches in the same order,** and the same count for a quote, whatever order they were entered in (src/secrecy.stet).
- **Each sentence has its closest three matches and the right count** (`work.matches`, src/matching/). A match's number is the fewest words that must change, ties are broken as NOTES.md says, and each wording counts once. Marking the changes and choosing a page's sentences are only tested.
- **A freelancer is only sent a match once it's on record as shown to them,** with all the clients who have a say in it (`work.matches`). That opening a page records its matches, and no others, is only tested.

### Saving and filling
- **A saved translation takes on the lenders of the matches that were shown, however late it comes** (`work.write`). Those are the matches that the freelancer was shown for that sentence, and any with the same words that they were shown elsewhere in the job. It also takes on those of the sentence's closest three now, and no others. Tracing a copy that was saved before its match was shown is only tested.
- **A save stores the typed text or leaves the translation as it was,** and changes no other sentence (`work.write`). That typing over a fill does get stored is only tested.
- **A fill never changes a translation that was typed or checked** (`work.fill_known`).
- **It fills the other sentences as NOTES.md says** (`work.fill_known`, src/exact.stet). Each gets the translation of its first translated repeat, or else of its exact matches if they agree. The client's own matches come before others'. The two numbers on the screen are only tested.
- **A filled translation is on the terms of every client whose words it came from** (`work.fill_known`). A filled match gains its pair's client and lenders, and no others. A filled repeat gains all the lenders of its original. That a filled match is put on record as shown is only tested.
- **A fill is only accepted if it still has the text that the page sent,** and accepting adds no lender (`work.accept`). That all such fills are accepted is only tested.
- **No change of terms leaves a match to check that its job may not use** (`clients.update`). The same is checked on every change, and not proved, when a pair is corrected, moved or deleted.

### Adding to the memory
- **No sentence of a new job is blank, and no job is finished with a blank translation** (`jobs.create`, `handover.finish`, share/blanks.stet). Blank means only spaces and control characters. That a typed or pasted pair, a name or a title is refused for it is only tested.
- **A job that can be finished can be added to the memory** (`jobs.create`, `handover.finish`, `handover.file`). It's refused only if it isn't finished, or has changed since the manager saw it. Each of its sentences is then in the memory, but for blank ones from an earlier release, and making the pairs can't panic. That the store has room to save them is only tested.
- **A pair that a job adds keeps its sentence's lenders** (`handover.file`). If the job has that very pair twice, it keeps those of both. If the client already had the pair, that one keeps just the lenders that it had.
- **Reversing changes no pair that's there, and never gives a client the same pair twice** (`reversing.add`). Each new pair is one of the chosen client's in the chosen direction, with its languages and its two texts swapped.
- **If a press says that none is left, every pair that's short enough has its reverse** (`reversing.add`). That it adds at most 5,000, oldest first, and that its four numbers are otherwise right, are only tested.
- **A reversed pair starts on the very same terms as its original,** so a job is barred from both or from neither (`reversing.add`). It's also recorded as coming of the original.
- **When a pair is moved, its new client gets a say in every pair that's recorded as coming of it,** directly or not, and in no other (`lineage.follow_move`). That each move takes this step is checked on every change. Recording what a job's pairs came of is only tested, and so is leaving unrelated sentences alone.

### What no change can break
These are proved in src/rules.stet, and are also checked on every change.
- Only a manager changes a client, the memory or a job. The exception is finishing a job, which only its freelancer can do.
- Only a job's freelancer writes in it, fills it or has matches put on record, and only until it's finished. A manager's change can only add a lender or take a fill away.
- A job is only finished when no translation is blank or still to check.
- A job's client, languages and sentences never change.
- No pair or sentence loses a lender, or the record of a pair that it was written beside.
- What was shown stays on record until its job is added to the memory or deleted.

The compiler also checks that only three functions in src/access.stet can unlock a pair's or a job's text. That doesn't cover an index, which may read its own rows. Those in src/state.stet keep only a sentence's word count, whether it's translated, and checksums of each pair and its sentence. The record of a shown match keeps a checksum of its translation's words, and no text.

## Checked on every change, and not proved
- Nothing refers to a client who doesn't exist: no pair, job, competitor or lender. A new release also checks that of the rows that it finds.
- When a pair is moved or gains a lender, every pair, sentence and shown match that came straight from it has all of its clients as lenders.
- A sentence only has a fill while it has no translation. So a finished job has none, and typing does away with one.
- A filled match that's still to check goes when its pair's words or client change, when the pair is deleted, and when the job may no longer use it.
- Only a manager sets someone else's name.

## What's only tested
- No amount of pairs can use up the memory of a job's requests. test/forbidden_memory.py gives one client more text than a request could hold, and carries out another's jobs on the built server, with all of it forbidden and then all of it matching.
- A manager can browse a memory that's larger than a request could hold (test/browse_memory.py).
- The whole path of a lender's words, through what's shown, saves, copies, fills, filing, reversing, moves, changes of terms and restarts. src/consent.tests compares the server with a plain model on generated steps, and src/lending.tests and src/lineage.tests have cases that were worked out by hand.
- Typed text wins over a fill, with no question about a conflict.
- Correcting the words of a pair or its reverse, or deleting it, leaves the other as it is.
- The figures in a quote. The model checks each group's sentences, and src/quotes.tests their words.
- A number's sign and leading point count as part of its word, and are marked with it.
- Where a job's text is cut into sentences, and a paste into pairs, and that each cell is kept as it was copied.
- The terms form and "Add a pair" save what they show, and two managers' competitors are both kept (src/terms_form.tests, src/pair_form.tests).
- Each key is saved in the sentence that the freelancer has moved to, through page turns, delays and outages (src/page_turns.tests).
- Someone who can no longer take jobs loses their unfinished ones.
- The limits on size. test/size_limits.py sends the built server the largest paste and job, in characters of every width, and then longer ones. It also reverses 5,000 of the longest pairs.
- No other call tells a freelancer of a forbidden pair or of another's job, and every manager's call refuses them.
- Everything on the page, and what happens with old screens, lost replies, races and crashes.

## Size
A page of matches and a save each read every pair once, and keep only the closest. So the limit that remains is time, and that the rows fit in half of the server's memory. A page is read three times when its freelancer first opens it.

| A job of 20 sentences may draw on | A page of matches | A save |
|-|-|-|
| 15,000 pairs of up to 25 words (test/large_memory.py) | 25 ms | 20 ms |
| 300,000 unrelated pairs of 25 to 90 words (slow/huge_memory.py) | 0.8 s | 0.6 s |
| 300,000 pairs of 21 words that all resemble every sentence | 1.5 s | 0.7 s |
| The same with 90 words | 7 s | 2 s |
| 300,000 unrelated pairs of 25 to 90 words in Russian | 5 s | 5 s |

Those times grow in step with the memory. A save that takes over 10 seconds can be dropped when other changes are waiting, which by those figures would take about 5 million unrelated pairs in English, or 600,000 in Russian, and under 200,000 if those all have 90 words. Any call is stopped at 30 seconds. Once a page takes over 8 seconds, an open screen may say that it's out of date. Pairs that the job may not use add about 20 ms for 200,000. A page of sentences of 1,000 Chinese characters takes a second against 200 such pairs.

A fill and a count only read the pairs that have the job's very sentences. For 2,000 sentences against 300,000 pairs, each takes under 0.1 s (slow/huge_memory.py). With sentences and translations of the greatest length, a fill takes 1.5 s and a count 0.2 s. The slowest fill that was measured took 6 s, with 1,000 filled matches and 1,000 typed translations that all had the same words. The index for this adds about 10 ms to a paste of 5,000 pairs.

A press of "Add reversed pairs" reads all of the client's pairs, to count them. With 300,000 it takes about a second (slow/huge_memory.py), or 2.5 s if they're all of the greatest length.

Other changes wait for a save or a press, and each open job's page is worked out again after every save by anyone. So expect 20,000 pairs to suit a handful of people typing at once, and 300,000 only one or two. The store's files aren't encrypted.

## The code
Start at src/state.stet and src/rules.stet for the data, src/lending.stet for the terms, and src/access.stet for who sees what. src/shown_matches.stet records what freelancers are shown, and src/lineage.stet what came of each pair. src/autofill.stet fills sentences in and takes fills back, src/quotes.stet counts a job, and both get their exact matches from src/exact.stet. src/consent.stet and src/secrecy.stet are only for proofs, src/filing.stet turns a finished job into pairs, and src/reversing.stet turns pairs round. src/matching/ compares sentences, and the other files in src/ export what the screens in site/src/ call. share/ is used by both sides.

The page uses Stet's look, data_table, dialog, toasts, menus, combobox, shortcuts and icons. It leaves these parts, which might have fitted:
- extra/diff_view makes its own guess at what changed, so its marks could disagree with a match's count. The server marks the words that it counted.
- extra/panes would part the matches from their sentences, which have to stay level row by row.
- uploads isn't needed, since many pairs are pasted from a spreadsheet, which avoids guessing a file's encoding.

## Putting it online
Stet's pages are experimental, and `stet doc KNOWN.pages` lists their known bugs.

For a hosting service, run `stet release --verify --target x86_64-linux-gnu` and then `stet deploy docker`, which adds a Dockerfile and out/backup. Ship everything in out/, and give it these settings. `stet doc DEPLOY BACKUPS` has the rest.
- HOST=0.0.0.0 serves other machines, and PORT is 8080 by default. HOSTS lists the names that people call it by, separated by commas, such as notes.example.com or a router's nas.lan or nas.fritz.box. The server refuses any other, apart from an address or a local name such as localhost.
- STET_BEHIND_PROXY=https says that a proxy in front of it handles TLS. With no proxy, as on a local network, set it to `none`. Passwords and cookies then travel unencrypted. A proxy has to let through requests of up to 31 MB, or it will refuse a long paste itself.
- DATA is the folder that it saves in, which has to be on a disk that lasts. After the first start, set DATA_THERE=1, so that it won't start empty if that disk is missing. Back it up with `out/backup --from FOLDER --to NEW_FOLDER`, and never with cp.
- A release from before fills can't open the data once this one has saved a sentence, so back up before you upgrade.
- A release from before shown matches were recorded can't open the data once there's such a record, and a tab that's left open from one shows no matches until it's reloaded.
- ADMIN_EMAIL and ADMIN_PASSWORD add an admin. Use an address that's yours, since its mail can reset the password. If no admin can sign in, a new address adds another.
- SMTP is the mail relay's HOST:PORT, and SMTP_LOGIN is user:password@HOST if it needs a login. MAIL_FROM is the sender's address, and SITE_URL is where a mail's links lead.
