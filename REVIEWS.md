# Reviews

## 2027-01-09, of a9cc442
I tried the built server, by its calls and in Chromium:
- Reversing twice, back again, after corrections, deletions and moves, six presses at once, a double click, and a kill during a press.
- Strangers, a freelancer on a manager's calls, a manager inviting an admin again, and numbers out of range.
- Filling, accepting, Undo and finishing, with a ban meanwhile, offline, on two devices and on a phone.
- Odd pastes, signs and sentence ends, a store file cut short, and 300,000 pairs in six languages.

I found three bugs, none of them in reversing. Alder allows reuse and names Cedar, and Birch and Dogwood allow reuse and name nobody.

### Bug 1. With 300,000 long Russian pairs, a freelancer gets no matches and can't save
- **Input.** Paste 300,000 pairs for Birch, from Russian to English. The sentence is "Пункт N: " and then "поставщик" 88 times, which is 90 words, and the translation is "Clause N." Give a freelancer a job of Birch's that's just the sentence for N = 1. They open it in a browser, with nobody else working, and type "Hello".
- **Right.** The matches appear and the text is saved. NOTES.md says that a job opens and saves with 300,000 pairs of up to 90 words, and README.md that a call only fails once it takes 30 seconds.
- **What happened.** The page was blank for 15 seconds, and then said "Getting matches…" until I stopped at 400. "Hello" was typed at 200 seconds, became "Not saved" at 240, and never reached the server's store. Meanwhile a manager waited 7 seconds to add a client. The log kept saying "a change wasn't saved, because it took more than 10 s and other writers that were waiting went first".
- The same happened with 300,000 *unrelated* sentences of 90 Cyrillic words, which I watched for 150 seconds. It worked with 150,000 of the first kind, and with 300,000 in English. The times are from a machine with 8 cores.
- Made one at a time by a script, as slow/huge_memory.py makes them, a page of matches and a save both succeed, in 15 to 20 seconds each. So it takes the page to see this.

### Bug 2. A paste drops a cell's opening apostrophe before +, -, = or @
- **Input.** Paste these two rows for Birch, with a tab in place of each →.

      '+' turns the volume up. → '+' erhöht die Lautstärke.
      Press '+' to add a row. → '+' fügt eine Zeile hinzu.

- **Right.** The pairs are saved as they were pasted, as they are when they're typed in, and as `'OK' saves it.` is when it's pasted. NOTES.md only lets a paste drop straight quotes around a whole cell.
- **What happened.** With no warning, the memory got `+' turns the volume up.`, `+' erhöht die Lautstärke.` and `+' fügt eine Zeile hinzu.` A job with the first sentence has no exact match, isn't filled, and is quoted as "To translate". A job with the second is filled with the damaged translation. Typing the first pair in isn't noticed as a repeat.

### Bug 3. Two good rows are refused when they're pasted together
- **Input.** One row's cells begin with a quoted word, and the other's have line breaks, so the spreadsheet has put quotes around them.

      "Stop" ends the program. → "Stopp" beendet das Programm.
      "Warning:
      Hot surface." → "Warnung:
      Heiße Oberfläche."

- **Right.** Two pairs are added, since each row is accepted by itself. NOTES.md only allows a refusal if a quotation runs on, and none does.
- **What happened.** Nothing was added, in either order. The message is "Row 2 should have two columns, a sentence and its translation.", and that row has two.

### For the owner to decide
I saw each of these. They follow NOTES.md or README.md, but could hurt a client. The red pair is "Close the red valve first.", from English to German.

1. **Correcting the client of a reversed pair leaves its original unprotected.** Alder's red pair is entered under Dogwood and reversed, and the manager moves the reverse to Alder. Cedar is still shown the original, and the next press for Dogwood shows it the reverse again too. This is NOTES.md's open question. Its advice is to move the original, but the Memory screen doesn't say which that is, or that there is one.
2. **Entering a pair again under the right client leaves its reverse behind.** The red pair is entered under Dogwood and reversed, and then entered under Alder. Moving Dogwood's, as README.md advises, is refused with "Alder already has that pair." So she deletes it, and Cedar is still shown the reverse.
3. **Correcting both pairs can keep a client from its own words.** The red pair is entered under a client who shares nothing, and reversed. She moves both to Alder. The wrong client keeps its say in the reverse, so Alder's job from German gets no match, though a press for Alder says "1 there already".
4. **A reverse that's typed by hand has no lenders.** Birch's red pair was written beside Alder's, and its reverse is typed in for Birch. A press says that it's there already, and Cedar is shown it.
5. **A copy with one word added isn't traced.** Alder's match is put in another sentence of Birch's job, with "Bitte" in front. Once the job is in the memory, Cedar is shown it.
6. **Reversing back revives a corrected mistake.** A pair is reversed, and then its wrong translation is corrected. A press from German to English adds the wrong translation again. The sentence is then no longer filled, because its matches disagree.
7. **Some different amounts are called "Same words, not exact".** Examples are 5′ and 5″, "5 mW" and "5 MW", "(40)" or "40-" and "40", and README.md's "-USD 40". Nothing is marked in them, though they never fill.
8. **German is cut after an ordinal or "Abs."** "Die Lieferung erfolgt am 3. Mai 2027." becomes two sentences, so it can't be filled from a pair that has it whole. The preview shows the cut. This matters more now that reversing serves jobs from German.

## 2027-01-09, second review, of 46e47e5
I tried the built server where the review above didn't, mostly in Chromium:
- The manager's forms on a slow connection, after a reload, and with two managers at once. Also selecting pairs, sending back and downloading.
- Typing with an input method, over a page turn, and by six freelancers through a kill of the server.
- Demoting and disabling someone whose screen is open, old invitations, Back after signing out, and a call from another site.
- An upgrade from efa4604's data, searching 300,000 pairs, a board of 25,000 jobs, the largest paste in the browser, and more punctuation.

I found six bugs. The first two show a client's words to its competitor. The clients are as above, and the red pair is "Close the red valve first." with "Zuerst das rote Ventil schließen."

### Bug 4. Terms are saved without the competitor that the form shows
- **Input.** Elm is a new client, and has the red pair. On its page, turn on "Allows reuse", type "Cedar" in "Competitors who must never benefit", and press "Save terms" without picking Cedar from the list.
- **Right.** Cedar is barred, or the save is refused until she picks or clears the name. SPEC.md says that a competitor whom she names must never benefit.
- **What happened.** The screen said "The terms are saved.", and the field still read "Cedar". Reuse was saved with no competitor, and Cedar's job was shown the red pair. The only sign is Cedar's name among those that it's lent to. Tab doesn't pick the name either, and a name that isn't a client's is ignored in the same way.

### Bug 5. "Add a pair" goes back to the previous client, and saves the next pair under it
- **Input.** Delay each request by 300 ms. In "Add a pair", add one for Birch. Change the client to Alder and add another. Within half a second, while that's being saved, click in Sentence and start typing the red pair. Add it without touching Client.
- **Right.** It's Alder's, since that's the client that she last chose. It is if she waits for the save before she types.
- **What happened.** As she typed, Client changed from Alder to Birch, with no notice. The red pair was saved as Birch's, and Cedar's job was shown it. The languages go back too, so a French translation was saved as German.
- It also happened with no delay when Alder had 300,000 pairs, and she began after 200 ms.

### Bug 6. Typing straight on from a page's last sentence loses the next translation
- **Input.** Delay each request by 50 ms, and open a job of 25 sentences. In sentence 20, type "Zwanzig.", press Ctrl+Enter, and at once type "Das ist der Satz", at 150 ms a key.
- **Right.** That text goes in sentence 21, as it would within a page, and sentence 20 stays as it was.
- **What happened.** Sentence 20 was saved as "Zwanzig.D". Sentence 21 got the focus, but took no keys until a pause of about two seconds, and stayed blank. A notice quoted "Zwanzig.D" as perhaps not saved, and none of what was lost. It works if they wait for the new page.

### Bug 7. Undo gives back a match, and not the freelancer's own words
- **Input.** In a sentence with two matches, type "Meine Worte." and use match 1. After 12 seconds use match 2, and press Undo.
- **Right.** "Meine Worte." comes back. NOTES.md says that after one match or several, Undo gives back what they last typed, and gives no time limit.
- **What happened.** It gave match 1's text. Ctrl+Z didn't bring their words back either.

### Bug 8. A change of punctuation alone can cost a match
- **Input.** The pair's sentence is "Wait 5–10 minutes.", with an en dash, and the job's is "Wait 5-10 minutes."
- **Right.** It's a match with no words to change. NOTES.md says that punctuation doesn't count, and that neither dash is a sign here.
- **What happened.** There was no match. A longer sentence matched, with 2 words to change. Nor did "Stop,then go." match "Stop, then go." src/matching/words.tests expects the two dashes to differ, so it may be NOTES.md that's wrong.

### Bug 9. A pair that's ticked and then corrected can't be deleted
- **Input.** On the Memory screen, tick a pair, correct its translation, and press "Delete 1 pair".
- **Right.** It's deleted, since the screen shows it as it is now.
- **What happened.** Each of three tries said "this has changed since you saw it. Please check it and try again." It worked once the pair was unticked and ticked again, which nothing suggests.

### For the owner to decide
I saw each of these. NOTES.md and README.md don't rule them out, but they could hurt a client.

9. **"Keep mine" drops another manager's competitor unseen.** Alder shares nothing. One manager turns on reuse and names Birch, while another names Cedar and saves first. The first is offered "Keep mine" or "Use theirs", but isn't shown theirs, and neither keeps both. "Keep mine" leaves Cedar unbarred.
10. **Two clients can have names that look the same.** "Elm Ltd" can be added again with two spaces or a no-break space, and the list shows no difference. Alder named the first, and the others' jobs were shown its red pair.
11. **Two freelancers with one name can't be told apart** in "Choose a freelancer", which shows no address. So a confidential job can go to the wrong one.
12. **The warning about working for competitors misses two cases.** A freelancer finishes Alder's job and is given Cedar's, and then Alder's is sent back. Or they have a job of Birch's that shows Alder's match, and are given Cedar's. In the second, I copied the match word for word into Cedar's job, and it entered the memory as Cedar's with no say for Alder. README.md names that gap.
13. **A copy of an earlier freelancer's translation isn't traced,** as README.md says. One uses Alder's match in Birch's job, Alder stops sharing, and the job is reassigned. The next copies it into another sentence, and Cedar is shown that once the job is in the memory.
14. **A withdrawn fill can keep a client from its own translation.** Birch's job is filled from Dogwood's pair, Dogwood stops sharing, and the sentence goes blank. A new freelancer, who never saw it, writes something else. Once that's in the memory, Birch's own jobs can't use it.
15. **A paste under the wrong client is hard to take back.** Its 5,000 pairs are lent on that client's terms at once. They can only be moved one at a time, or deleted a page at a time, which README.md says loses track of what was written from them.
