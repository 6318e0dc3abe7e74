# Notes

## Open questions
Each says what the program does today.

1. **A competitor can get a client's very words at second hand. Should the app record more lenders?** It records only those of the matches that a sentence has when it's saved. In each case below, the finished job's pair is then free of Alder's terms, and is shown to the competitor that Alder named. Decide this before relying on the app for such a client.
   - A freelancer presses Use on Alder's match, and Alder stops sharing before the save arrives. That's about a second, or as long as the freelancer is offline. Deleting the pair, or adding three closer ones, leaves the same gap. The alternative is to record lenders whenever matches are shown.
   - A freelancer copies Alder's match into another sentence of the job. The alternative is to put all of a job's pairs on the terms of all its lenders.
   - A manager enters Alder's pair under the wrong client, and corrects that after a job has borrowed it. The alternative is to add Alder to everything that the wrong client has lent to.

   Each alternative would also keep some translations from their own client, though nothing of Alder's is in them.
2. **How large does the memory have to grow?** Once a job may draw on somewhat over 100,000 pairs, it doesn't open and its translations can't be saved. README.md has the figures. The alternative is an index of the memory's words, in place of comparing every pair on each call.
3. **Does it matter that forbidden pairs take time?** 200,000 of them add about 20 ms to a reply, from which a freelancer could guess how many there are, but not what they say. That index could end this too.
4. **Is the dash in "-USD 40" or "-CHF40" a sign?** No, since a currency's code can't be told from a word, as in the list item "-USB 2". So those have the same words as "USD 40" and "CHF40". Nor is an em dash a sign, as in "—18".
5. **Is ß the same as ss?** Yes, so that "STRASSE" is "Straße" in capitals. But "Maße" then passes for "Masse". The alternative is to count both as a change.
6. **Should case follow the job's language?** It doesn't, so in Turkish "İlk" and "ilk", or "IŞIK" and "ışık", count as a change.
7. **If a job's translation is a pair that its client already has, does that pair take on the translation's lenders?** No. The repeat is skipped, and the pair keeps the lenders that it had, since the client had those words already.

## Rules that must always hold
### Who may do what
- Nobody joins without an invitation, and a visitor sees nothing.
- A **manager** keeps the clients, their terms, the memory and the jobs, and can read all of them. She invites and disables freelancers. An **admin** is a manager who also gives out roles.
- A **freelancer** sees only the jobs that are assigned to them. They can't browse or search the memory, or see the list of clients, anyone's terms, or which other client a match came from.
- Only a manager changes a client, the memory, or who has a job. Nobody can overwrite a client's terms from a screen that's out of date.
- Only a job's freelancer writes its translations and marks it finished.

### Matches
- A freelancer sees matches only for their own unfinished jobs.
- A client's sentences are used for another client's job only if the first allows reuse and hasn't named the second as a competitor. They can be used for the client's own jobs, unless a lender forbids it.
- Naming a competitor works one way. If Alder names Birch, Alder's jobs still get whatever Birch shares.
- A translation that was written beside another client's match stays on that lender's terms too, even once it's in the memory under a new owner. So if the lender stops sharing, the new owner's own jobs lose the pair as well. What counts is the matches that the sentence had each time its translation was saved, so a sentence never loses a lender.
- Material that a client has forbidden never appears, and never affects a match count, the order of the matches or the lenders that are recorded. However much of it there is, it can't use up the memory of a job's requests.
- A change of terms applies at once, even to jobs that are under way. A match that was already copied into a translation stays in that job.
- Two sentences that differ in a number's sign or leading point never count as having the same words.
- Closeness is the fewest words that have to be added, removed or replaced. At most half as many may change as the job's sentence has, and the closest matches come first.
- The same job, memory and permissions always give the same matches in the same order.

### Jobs
- A job's client, languages and sentences never change, so nobody can use a job to fish in the memory.
- A job can't be finished while a sentence has no translation, and a finished job's translations don't change.
- Every job that can be finished can be added to the memory.
- A freelancer may work for two competitors at once, but the manager is warned when she chooses them.
- Nothing refers to a client who has been deleted.

### Size
- Whatever is within the limits that we state is accepted, in any script, and a refusal for size names the limit.

## Other rules that people will notice
- A new client shares nothing until its terms are saved. A competitor has to be a client, so add one that isn't yet. No two clients have the same name, whatever its case.
- A client can't be deleted while it has pairs or jobs, has lent to one, or is named as a competitor.
- A match is in the same two languages as the job, in the same direction.
- Case and punctuation don't count as changes, but accents and symbols such as €, % and ‰ do. Each Chinese or Japanese character counts as a word.
- A hyphen, an en dash or a minus directly before a number is its sign, and the three are the same sign. The number may begin with a currency symbol, as in "-US$40" or "-€ 40", or with a leading point, and may be in any script's digits, or a fraction such as ½. A point directly before a digit is a leading point, unless it directly follows another point. Each is part of its number's word, and is marked with it, so ".5", "0.5" and "5" are three different words.
- A wide or a non-breaking hyphen is a hyphen, and a wide or an Arabic point or percent sign is the plain one. Characters that can't be seen, such as a soft hyphen, don't count.
- There's no sign or leading point directly after another word, as in "5-10", "COVID-19" or "3.5", unless that word is a Chinese or Japanese character. A sign may also follow a symbol such as =, ≤ or $. A hyphen or an en dash with a space after it is punctuation, and a minus with one is a symbol.
- The three closest matches are shown, with the total if there are more. A tie goes to the very same text, then to the job's own client, and then by the wording. A pair that several clients have counts once, and only one copy lends it: the job's own client's, or else the one that the fewest other clients have a say in. A tie between copies is settled by the order in which the clients were added.
- A manager who opens a job sees the same matches as its freelancer, and sees them after it's finished too.
- A line break always ends a sentence. Unless "Each line is one sentence" is ticked, so does a Chinese or Japanese stop, and any other that has a space after it, isn't followed by a small letter, and doesn't follow an initial or a common abbreviation. A no-break space alone isn't enough. Closing quotes and brackets stay with their sentence, and a straight quote after a stop is taken for a closing one.
- A job's sentences are shown 20 to a page. One bad row stops a whole paste.
- Each pasted row is one pair, even if a quotation runs over several. Straight quotes around a whole cell may be taken for the spreadsheet's own, and dropped. A paste that has both a quotation that runs on and a line break inside a cell may be refused.
- A client never has the same pair twice. Repeats are skipped when pairs are pasted or a job is added to the memory. A translation that a job has twice makes one pair, with the lenders of both.
- Text that has only spaces, including zero-width ones such as U+200B, is blank. It's left out when a job is cut into sentences, and doesn't count as a translation. If an earlier release let a job keep such a sentence, or be finished with such a translation, the job is added to the memory without that sentence.
- After a freelancer has tried one match or several, Undo gives back what they last typed.
- Translations are saved as they're typed. What hasn't been sent yet waits on the freelancer's device.
- A reassigned job keeps its translations. A freelancer who is disabled or promoted loses their unfinished jobs, which become unassigned.
- Once a job is finished, its freelancer keeps its title and details, but not its text. A manager can send it back until it has been added to the memory. Deleting a job leaves its pairs there.
- An unfinished job is overdue from the day after its date, by the reader's own calendar. It can still be worked on.
