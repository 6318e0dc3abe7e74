# Reviews

## 2027-01-09, of a9cc442
I tried the built server, by its calls and in Chromium:
- Reversing twice, back again, after corrections, deletions and moves, six presses at once, a double click, and a kill during a press.
- Strangers, a freelancer on a manager's calls, a manager inviting an admin again, and numbers out of range.
- Filling, accepting, Undo and finishing, with a ban meanwhile, offline, on two devices and on a phone.
- Odd pastes, signs and sentence ends, a store file cut short, and 300,000 pairs in six languages.

I found three bugs, none of them in reversing. Alder allows reuse and names Cedar, and Birch and Dogwood allow reuse and name nobody.

### Bug 1. With 300,000 long Russian pairs, a freelancer gets no matches and can't save
- **Input.** Paste 300,000 pairs for Birch, from Russian to English. The sentence is "Пункт N: " and then "поставщик" 88 times, which is 90 words, and the translation is "Clause N." Give a freelancer a job of Birch's that's just the sentence for N = 1. They open it in a browser, with nobody else working, and type "Hello".
- **Right.** The matches appear and the text is saved. NOTES.md says that a job opens and saves with 300,000 pairs of up to 90 words, and README.md that a call only fails once it takes 30 seconds.
- **What happened.** The page was blank for 15 seconds, and then said "Getting matches…" until I stopped at 400. "Hello" was typed at 200 seconds, became "Not saved" at 240, and never reached the server's store. Meanwhile a manager waited 7 seconds to add a client. The log kept saying "a change wasn't saved, because it took more than 10 s and other writers that were waiting went first".
- The same happened with 300,000 *unrelated* sentences of 90 Cyrillic words, which I watched for 150 seconds. It worked with 150,000 of the first kind, and with 300,000 in English. The times are from a machine with 8 cores.
- Made one at a time by a script, as slow/huge_memory.py makes them, a page of matches and a save both succeed, in 15 to 20 seconds each. So it takes the page to see this.

### Bug 2. A paste drops a cell's opening apostrophe before +, -, = or @
- **Input.** Paste these two rows for Birch, with a tab in place of each →.

      '+' turns the volume up. → '+' erhöht die Lautstärke.
      Press '+' to add a row. → '+' fügt eine Zeile hinzu.

- **Right.** The pairs are saved as they were pasted, as they are when they're typed in, and as `'OK' saves it.` is when it's pasted. NOTES.md only lets a paste drop straight quotes around a whole cell.
- **What happened.** With no warning, the memory got `+' turns the volume up.`, `+' erhöht die Lautstärke.` and `+' fügt eine Zeile hinzu.` A job with the first sentence has no exact match, isn't filled, and is quoted as "To translate". A job with the second is filled with the damaged translation. Typing the first pair in isn't noticed as a repeat.

### Bug 3. Two good rows are refused when they're pasted together
- **Input.** One row's cells begin with a quoted word, and the other's have line breaks, so the spreadsheet has put quotes around them.

      "Stop" ends the program. → "Stopp" beendet das Programm.
      "Warning:
      Hot surface." → "Warnung:
      Heiße Oberfläche."

- **Right.** Two pairs are added, since each row is accepted by itself. NOTES.md only allows a refusal if a quotation runs on, and none does.
- **What happened.** Nothing was added, in either order. The message is "Row 2 should have two columns, a sentence and its translation.", and that row has two.

### For the owner to decide
I saw each of these. They follow NOTES.md or README.md, but could hurt a client. The red pair is "Close the red valve first.", from English to German.

1. **Correcting the client of a reversed pair leaves its original unprotected.** Alder's red pair is entered under Dogwood and reversed, and the manager moves the reverse to Alder. Cedar is still shown the original, and the next press for Dogwood shows it the reverse again too. This is NOTES.md's open question. Its advice is to move the original, but the Memory screen doesn't say which that is, or that there is one.
2. **Entering a pair again under the right client leaves its reverse behind.** The red pair is entered under Dogwood and reversed, and then entered under Alder. Moving Dogwood's, as README.md advises, is refused with "Alder already has that pair." So she deletes it, and Cedar is still shown the reverse.
3. **Correcting both pairs can keep a client from its own words.** The red pair is entered under a client who shares nothing, and reversed. She moves both to Alder. The wrong client keeps its say in the reverse, so Alder's job from German gets no match, though a press for Alder says "1 there already".
4. **A reverse that's typed by hand has no lenders.** Birch's red pair was written beside Alder's, and its reverse is typed in for Birch. A press says that it's there already, and Cedar is shown it.
5. **A copy with one word added isn't traced.** Alder's match is put in another sentence of Birch's job, with "Bitte" in front. Once the job is in the memory, Cedar is shown it.
6. **Reversing back revives a corrected mistake.** A pair is reversed, and then its wrong translation is corrected. A press from German to English adds the wrong translation again. The sentence is then no longer filled, because its matches disagree.
7. **Some different amounts are called "Same words, not exact".** Examples are 5′ and 5″, "5 mW" and "5 MW", "(40)" or "40-" and "40", and README.md's "-USD 40". Nothing is marked in them, though they never fill.
8. **German is cut after an ordinal or "Abs."** "Die Lieferung erfolgt am 3. Mai 2027." becomes two sentences, so it can't be filled from a pair that has it whole. The preview shows the cut. This matters more now that reversing serves jobs from German.
