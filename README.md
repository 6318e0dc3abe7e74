# Loanword

Loanword is a translation agency's memory of the sentences that it has already translated. Many of them are confidential, so it shows a freelancer only those that resemble their current job, and only as far as each client allows.

A manager records each client's *terms*, which say whether it allows reuse for other clients, and which competitors must never benefit. She enters its *pairs*, each a sentence with its translation. She then types in a job and assigns it. Beside each sentence, the freelancer sees the closest permitted pairs, which are its *matches*.

Two more words are used below:
- A *lender* of a translation is a client whose match it was written beside. The translation stays on that client's terms too, so that a competitor can't get the client's words at second hand.
- A *fill* is a translation that the app puts in when the freelancer presses "Fill known sentences". It comes from an exact match, or from a repeat of the sentence in that job, and the freelancer has to check it.

## A first job
Run this in the project's folder, and wait until it prints `ready 8080`. It saves in data/, and these steps assume that there's nothing there yet.

    ADMIN_EMAIL=you@example.com ADMIN_PASSWORD=a-long-password stet run

1. **Sign in.** Open http://127.0.0.1:8080, and sign in as `you@example.com` with `a-long-password`. You're an admin, which is a manager who also gives out roles.
2. **Add a client that shares.** Go to Clients, press "Add a client", type `Alder` and press "Add". Turn on "Allows reuse for other clients", and press "Save terms". The screen says "The terms are saved."
3. **Add one that doesn't.** Go to Clients again, and add `Birch`. Leave its terms as they are, since a new client shares nothing. Under "Its jobs borrow from", its page lists Alder.
4. **Add a pair.** Go to Memory, and press "Add a pair". Choose Alder, and leave the languages as English and German. Type `Close the red valve first.` as the sentence, and `Zuerst das rote Ventil schließen.` as the translation. Press "Add to memory", and the dialog says "1 pair added". Press "Close".
5. **Invite a freelancer.** Go to People, and press "Invite someone". Type `Jonas` and `jonas@example.com`, and press "Invite". No mail is set up, so the terminal prints the invitation, with a link that begins `http://127.0.0.1:8080/reset#`.
6. **Follow the link.** Open it in a private window, so that you stay signed in in the first one. Type `another-long-password`, and press "Set password" and then "Sign in with it". Sign in as `jonas@example.com` with that password. The screen says "You have nothing to translate."
7. **Create a job.** In the first window, go to Jobs and press "New job". Choose Birch, and type `Valve manual` as the title and `Close the blue valve first.` as the text. Press "Create job", then "Assign", and then "Assign" beside Jonas. The screen says "Jonas is translating this."
8. **See the match.** In Jonas's window, open "Valve manual". Alder's pair is beside the sentence, with "red" struck out and "blue" put in. It's labeled "1 word to change" and "Lent by another client", and doesn't name Alder.
9. **Translate and finish.** Press "Use", and change the translation to `Zuerst das blaue Ventil schließen.` Press "Mark finished" and then "Finish". The screen says "The job is finished. Thank you!"
10. **Add it to the memory.** In the first window, press "Add to memory" and then "Add them". The screen says "1 new pair added." The Memory screen lists it as Birch's, and "Also on the terms of Alder", since Alder is its lender.
11. **Name a competitor.** Go to Clients, and open Alder. Type `Birch` under "Competitors who must never benefit", pick it from the list, and press "Save terms". Open "Valve manual" from Jobs, and it now says "No matches". Birch has lost both Alder's pair and the one that was written from it.

A manager can also paste pairs from a spreadsheet, see how much of a job is known text before she quotes, and download a finished job or send it back. "Add reversed pairs", on a client's page, turns its pairs round for jobs in the other direction. NOTES.md has the rules for all of these.

Nobody can sign in until the server has been started once with those two settings. After that, it needs neither.

## Limits
### Size
- A sentence can have up to 1,000 characters, and a translation up to 3,000.
- A paste can have up to 5,000 pairs, and a job up to 2,000 sentences. Each can have 2,500,000 characters in all, in any script, counting tabs, spaces and line breaks. A longer one saves nothing, so split it.
- One press of "Add reversed pairs" adds up to 5,000, so press again for the rest. A pair whose translation has over 1,000 characters can't be reversed.
- Moving a pair to another client saves again all that was written from it, and is refused if that comes to over 256 MB. That's roughly 30,000 translations of 3,000 characters, or ten times as many ordinary ones.
- All the data has to fit in half of the server's memory.

### Time
A page of matches and a save each read every pair, so they slow down in step with the memory. Other changes wait for a save or a reversal, and every open page is worked out again after each save. So expect 20,000 pairs to suit a handful of people typing at once, and 300,000 only one or two.

| A job of 20 sentences may draw on | A page of matches | A save |
|-|-|-|
| 15,000 pairs of up to 25 words | 25 ms | 20 ms |
| 300,000 unrelated pairs of 25 to 90 words | 0.8 s | 0.6 s |
| 300,000 pairs of 21 words that all resemble every sentence | 1.5 s | 0.7 s |
| The same with 90 words | 7 s | 2 s |
| 300,000 unrelated pairs of 25 to 90 words in Russian | 5 s | 5 s |

- A page is read three times when its freelancer first opens it. Once it takes over 8 seconds, an open screen may say that it's out of date. Sentences of 1,000 Chinese characters take a second against 200 such pairs.
- Any call fails at 30 seconds, and a change that takes over 10 can be dropped when others are waiting. That would take about 5 million unrelated pairs in English, or 600,000 in Russian. But with 300,000 pairs that all had 90 Russian words, a freelancer got no matches and couldn't save, though 150,000 worked.
- Filling or counting 2,000 sentences against 300,000 pairs usually takes under 0.1 s, and the slowest fill that was measured took 6 s. Reversing takes 1 to 2.5 s for a client with 300,000 pairs.

### Where a client's words can reach its competitor
The app can't trace a client's words in these cases:
- A match is copied into another sentence and reworded before it's saved, even by one word, or is copied from another job. The same goes for a copy of an earlier freelancer's translation, once the match has gone.
- An early release saved the translation, without recording the pairs that it was written beside or the matches that were shown. It keeps its lenders, but gains none when such a pair is moved.
- A pair is deleted and entered again under another client. That makes a new pair, and what was written from the old one doesn't follow it. Correct the pair's client instead.
- A pair's reverse is typed or pasted by hand. That makes a new pair with no lenders, which reversing leaves as it is. Delete it, and use "Add reversed pairs".

These need a manager's care:
- Two clients' names can look the same, as with a double or a no-break space, and naming one as a competitor doesn't bar the other. Look for a client before adding it.
- "Choose a freelancer" shows no addresses, so invite two people who have one name under names that differ.
- That dialog's warning about competitors misses a job that's sent back, and a freelancer who was shown the competitor's matches in a third client's job. Look at their other jobs first.

### Putting a mistake right
- **If a pair was reversed under the wrong client,** move the original, which is further down the Memory screen. Then delete the reverse, and press "Add reversed pairs" for the right client. Moving only the reverse would leave the original open to the right client's competitors. Moving both would leave the wrong client a say in the reverse, which can keep it from the right client's own jobs.
- **If the move is refused** because the right client already has that pair, delete the wrong client's pair and its reverse. What was written from them isn't put on the right client's terms.
- **If a paste went to the wrong client,** it's lent on that client's terms at once, and can only be moved a pair at a time. Turn off that client's reuse until it has been, which keeps it from all jobs but that client's own. Deleting it a page at a time is quicker, but loses track of what was written from it.
- **If a wrong translation has been reversed,** correct both pairs. Otherwise reversing back adds the mistake again, and the sentence is no longer filled because its matches disagree.
- **If a pair is ticked and then corrected,** untick it and tick it again before deleting it.
- **If an earlier release saved a pair** with a dropped apostrophe, or with only a control character on one side, it stays in use until it's corrected or deleted. Such a pair, name or title with only a control character has to be put right before its form will save.

### Text and matches
- A paste is refused, as if a row didn't have two columns, when one cell has a line break and another has a straight double quote that the spreadsheet left as it was. Paste those rows separately.
- German is cut into sentences after an ordinal or "Abs.", as in "am 3. Mai", which the preview shows. Put each sentence on a line, and tick "Each line is one sentence".
- A dash directly before a number is read as its sign, so a list item that's typed as "-5 screws" reads as minus 5. Type "- 5 screws" instead.
- Some different amounts are called "Same words, not exact", with nothing marked. Examples are 5′ and 5″, "5 mW" and "5 MW", "(40)" or "40-" and "40", and "-USD 40" and "USD 40". So are "Maße" and "Masse". They never fill, but read such a match before using it.
- Punctuation with no space beside it can count as a change, and cost a short sentence its match, as between "5-10" and "5–10", or "Stop,then" and "Stop, then". In Turkish, so can "İlk" and "ilk", or "IŞIK" and "ışık". Type the job as the memory has it.
- Undo lasts ten seconds. If a freelancer tries a second match after that, Undo gives back the first match, so they should copy their own words first.
- A sentence whose fill was withdrawn keeps that fill's lenders, even if someone who never saw it translates it. So its own client's jobs may not get the new pair. If it owes the lenders nothing, delete the pair and type it in again.

## What's proved
`stet prove` shows that the rules in this section hold for every input. A job *may use* a pair that's in its languages, unless the pair's client or one of its lenders forbids that. The proofs take this from src/consent.stet, which shares no code with the server's own test. The other claims are beside the code that they're about, or in src/rules.stet and src/secrecy.stet.

The proofs have these gaps:
- They go by the lenders that are on record, so they miss the untraced cases under Limits.
- Most say what a call does if it goes through, and not that it will. Unless a rule says otherwise, they don't cover a call that panics, or runs out of time or memory.
- They take on trust how text is cut into words, and whether two texts have the same words. Both are only tested.
- They're about the server and not the page, and they take Stet's store and sign-in on trust.

### Who sees and changes what
- A freelancer gets a job's text and matches only for their own unfinished job. Only managers and admins get more.
- Only a manager changes a client, the memory or a job. The exception is finishing a job, which only its freelancer can do, and only when no translation is blank or still to check.
- Only a job's freelancer writes in it or fills it, and only until it's finished. A job's client, languages and sentences never change.
- A new client shares nothing. Terms are saved as the manager's page sent them, and a typed or pasted pair only goes to the client that it sent. That a pair's text is kept as she gave it is only tested, and so is the client of a new job or a corrected pair.

### Matches
- A job draws on every pair that it may use, and on no other.
- A pair that a job may not use makes no difference to its matches, its count for a quote or its sentences, or to what opening a page, saving, filling and accepting do. That doesn't cover how long they take.
- The same usable pairs give the same matches in the same order, and the same count for a quote, whatever order they were entered in.
- Each sentence has its closest three matches and the right count. A match's number is the fewest words that must change, and ties are broken as NOTES.md says. Marking the changes and choosing a page's sentences are only tested.

### Lenders
- A freelancer is only sent a match once it's on record as shown to them, and it stays there until the job is added to the memory or deleted. That opening a page records its matches, and no others, is only tested.
- However late a translation is saved, it takes on the lenders of the matches that were shown for its sentence, and of any with its words that were shown elsewhere in the job. It also takes on those of the sentence's closest three now, and no others. Tracing a copy that was saved before its match was shown is only tested.
- A fill from a match gains that pair's client and lenders, and one from a repeat gains its original's lenders. That a filled match is put on record as shown is only tested.
- A pair that a job adds has its sentence's lenders, and a reversed pair starts on the very same terms as its original. No pair or sentence ever loses a lender.
- A moved pair's new client becomes a lender of every pair that's recorded as coming of it, directly or not, and of no other. That each move takes this step is checked on every change. Recording what a job's pairs came of is only tested, and so is leaving unrelated sentences alone.

### Saving, filling and adding to the memory
- A save stores the typed text or leaves the translation as it was, and changes no other sentence. That typing wins over a fill is only tested.
- Filling never changes a translation that was typed or checked, and fills the others as NOTES.md says. The two numbers on the screen are only tested.
- A fill is only accepted if it still has the text that the page sent, which adds no lender. That all such fills are accepted is only tested.
- No change of terms leaves a filled match to check that its job may not use.
- No sentence of a new job is *blank*, which means only spaces and control characters. That a blank pair, name or title is refused is only tested.
- Adding a job to the memory is refused only if it isn't finished, or has changed since the manager saw it. Each of its sentences is then there, but for blank ones from an earlier release. That the store has room for them is only tested.
- Reversing changes no pair that's there, and only adds the chosen pairs' missing reverses. If it says that none is left, every pair that's short enough has its reverse. Its other numbers, and taking the oldest 5,000, are only tested.

The compiler also checks that only three functions in src/access.stet can unlock a pair's or a job's text. That doesn't cover the store's indexes, which keep counts and checksums but no text.

## What's checked on every change, and not proved
The server saves no change that breaks one of these.
- No pair, job, competitor or lender refers to a client who doesn't exist. A new release also checks that of the data that it finds.
- When a pair is moved or gains a lender, every pair, sentence and shown match that came straight from it has all of its clients as lenders.
- A sentence only has a fill while it has no translation.
- A filled match that's still to check goes when its pair is corrected, moved or deleted, and when the job may no longer use it.
- Only a manager sets someone else's name.

## What's only tested
Whatever isn't named above is only tested. These matter most:
- The whole path of a lender's words is tested, from what's shown to filing, reversing, moves and restarts. src/consent.tests compares the server with a plain model on generated steps, and src/lending.tests and src/lineage.tests have cases that were worked out by hand.
- Tests check that no other call tells a freelancer of a forbidden pair or of another's job, that every manager's call refuses them, and that someone who can no longer take jobs loses their unfinished ones.
- Everything on the page is only tested, with old screens, lost replies, races and crashes. That includes whether a form sends what it shows, whether two managers' competitors are both kept, and whether each key goes in the right sentence as a page turns.
- So are where a job is cut into sentences and a paste into pairs, a number's sign and leading point, the figures in a quote, and that correcting or deleting a pair leaves its reverse alone.
- The scripts in test/ try the limits on size against the built server. They also check that no amount of pairs uses up the memory of a job's requests, or keeps a manager from browsing.

## Working on it
AGENTS.md says where things are in the code. `stet test` runs the tests, including the first job above (src/first_job.tests), and `stet prove` runs the proofs. They need Node 22.15 or later, a few tests need Chromium, and `stet test --scripts` needs Python 3. slow/huge_memory.py is run by hand, as its top says.

`stet run --watch` takes each edit as you make it, but serves the page at http://127.0.0.1:8081. A mailed link then opens a blank page unless you change its 8080 to 8081.

The page uses Stet's look, data_table, dialog, toasts, menus, combobox, shortcuts and icons. It leaves these parts, which might have fitted:
- extra/diff_view makes its own guess at what changed, so its marks could disagree with a match's count. The server marks the words that it counted.
- extra/panes would part the matches from their sentences, which have to stay level row by row.
- uploads isn't needed, since many pairs are pasted from a spreadsheet, which avoids guessing a file's encoding.

## Putting it online
Stet's pages are experimental, and `stet doc KNOWN.pages` lists their known bugs.

For a hosting service, run `stet release --verify --target x86_64-linux-gnu` and then `stet deploy docker`, which adds a Dockerfile and out/backup. Ship everything in out/, and give it these settings. `stet doc DEPLOY BACKUPS` has the rest.
- HOST=0.0.0.0 serves other machines, and PORT is 8080 by default. HOSTS lists the names that people call it by, separated by commas, such as notes.example.com or a router's nas.lan or nas.fritz.box. The server refuses any other, apart from an address or a local name such as localhost.
- STET_BEHIND_PROXY=https says that a proxy in front of it handles TLS. With no proxy, as on a local network, set it to `none`. Passwords and cookies then travel unencrypted. A proxy has to let through requests of up to 31 MB, or it will refuse a long paste itself.
- DATA is the folder that it saves in, which has to be on a disk that lasts. After the first start, set DATA_THERE=1, so that it won't start empty if that disk is missing. Back it up with `out/backup --from FOLDER --to NEW_FOLDER`, and never with cp. Its files aren't encrypted.
- A release from before fills can't open the data once this one has saved a sentence, so back up before you upgrade.
- A release from before shown matches were recorded can't open the data once there's such a record, and a tab that's left open from one shows no matches until it's reloaded.
- ADMIN_EMAIL and ADMIN_PASSWORD add an admin. Use an address that's yours, since its mail can reset the password. If no admin can sign in, a new address adds another. Admins can demote or disable each other.
- SMTP is the mail relay's HOST:PORT, and SMTP_LOGIN is user:password@HOST if it needs a login. MAIL_FROM is the sender's address, and SITE_URL is where a mail's links lead.
