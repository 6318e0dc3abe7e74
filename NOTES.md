# Notes
README.md says what a pair, a match, a lender and a fill are, and gives the limits.

## Rules that must always hold
### Who may do what
- Nobody joins without an invitation, and a visitor sees nothing.
- A **manager** can read all the clients, terms, pairs and jobs. Only she changes a client, the memory or who has a job, or reverses pairs. She invites and disables freelancers. An **admin** is a manager who also gives out roles.
- A **freelancer** sees only the jobs that are assigned to them, and matches only for those that are unfinished. They can't browse or search the memory, or see the list of clients, anyone's terms, or which other client a match came from.
- Only a job's freelancer writes, fills and checks its translations, and marks it finished.

### Terms
- A job may use another client's sentences only if that client allows reuse and hasn't named the job's client as a competitor. It may use its own client's, unless a lender forbids it. Naming works one way, so if Alder names Birch, Alder's jobs still get whatever Birch shares.
- A translation stays on the terms of every client whose words it came from, whether it was written beside their match, filled in or reversed, and even if that client only gains a say later, by a move. That holds whatever changes before or after it's saved, and once it's in the memory under a new owner, whose own jobs lose it too if a lender stops sharing. It never loses a lender, and gains one only through a match that its job has had, or the pair that it's the reverse of.
- A pair that a job may not use never appears in it, and has no effect on its matches, their count or order, a fill or the count for a quote. One that it has never been allowed to use leaves no trace at all.
- A change of terms applies at once, even to jobs that are under way. A match that was already copied into a translation stays in that job, unless a fill put it there and it's still to check.
- Nobody can overwrite a client's terms from a screen that's out of date, and a competitor stops being barred only when a manager who has seen it named removes it.
- Nothing refers to a client who has been deleted.

### Matches
- Closeness is the fewest words that have to be added, removed or replaced. At most half as many may change as the job's sentence has, and the closest matches come first.
- The same job, memory and permissions always give the same matches in the same order.
- Two sentences that differ in a number's sign or leading point never count as having the same words.

### Jobs and the memory
- A job's client, languages and sentences never change, so nobody can use a job to fish in the memory.
- Filling never replaces a translation that a freelancer typed or checked, and a job can't be finished until every sentence has one. Its translations then don't change.
- Every job that can be finished can be added to the memory.
- A freelancer may work for two competitors at once, but the manager is warned when she chooses them.
- A client never has the same pair twice, which means in the same languages and with the very same text. Reversing changes no pair that's already there.

### Forms and typing
- A form saves the client, languages and competitors that it shows.
- What a freelancer types goes only into the sentence that they've moved to, and none of it is silently lost.
- A pasted cell is saved as it was copied, apart from spaces at its ends and a spreadsheet's quoting.

### Size
- No amount of pairs, permitted or forbidden, can use up the memory of a job's requests.
- A job opens and saves when it may draw on 300,000 pairs of up to 90 words, even if they all resemble one of its sentences. README.md's limits give the one known exception, in Russian.
- With 300,000 pairs, filling or counting 2,000 sentences takes under ten seconds, and so does one press of "Add reversed pairs" for a client who has them all.
- Whatever is within the limits that we state is accepted, in any script, and a refusal for size names the limit.

## Other rules that people will notice
### Who becomes a lender
When a translation is *written beside* a pair, that pair's client and lenders become its lenders.
- **A save** is written beside the matches that its sentence has then, and every match that the freelancer who saves it has been shown for that sentence, even one that went before they typed. One that only a manager or another freelancer saw doesn't count. Editing a fill, Use, and Undo after Use are ordinary saves.
- **A match counts as shown** once it's filled in, or once the freelancer's page, in a tab that's in view, has asked the server for it. Until then its place says "Getting matches…". So if it goes just then, or the connection does, it counts though it never reached the screen.
- **A copy** has the same words as the translation of a match that the freelancer was shown anywhere in the job. It's written beside that match too, whichever came first. Text with no words isn't a copy of anything, and nor is a filled match or its filled repeat until it's edited, since its source is known.
- **A filled match** is written beside that match, but not the sentence's other matches. A filled repeat takes on all that its original was written beside. Accepting adds no lender.
- **A reversed pair** counts as written beside its original.
- **Of several clients' copies of a pair,** only one lends it, as a match or a fill. That's the job's own client's, or else the one that the fewest other clients have a say in, and then it goes by the order in which the clients were added.
- **A pair that the client already has** is skipped by a paste, a job or reversing. The one that's there keeps the lenders that it had, and isn't tied to the skipped one. A translation that a job has twice makes one pair, with the lenders of both.
- **Moving a pair** makes its new client a lender of everything that was written beside it, and beside those, and so on, even past a pair or a job that has been deleted. The old client stays a lender. Nothing else changes, so moving a reversed pair leaves its original as it is.
- **A pair's own client** isn't listed among its lenders. But if the pair was written beside one of that client's, as a reversed pair is, and is then moved, that client is listed and keeps its say.

### Clients
- No two clients have the same name, whatever its case. A competitor has to be a client, so add one that isn't yet.
- A client can't be deleted while it has pairs or jobs, has lent to one, or is named as a competitor. A match that a freelancer has been shown counts as lent until that job is added to the memory or deleted.
- "Save terms" saves nothing while the competitors' field has text that hasn't been picked, unless that's blank. A message beside the field says to pick the name or clear it.
- A competitor whom another manager names or removes while the terms are open is added to the form or taken from it, beside her own changes. The form lists those that have been named, and if she had begun, her next save is refused once so that she can look.

### Matches and their order
- A match is in the same two languages as the job, in the same direction. A sentence with no words, such as "***", has none.
- The three closest are shown, with the total if there are more. A tie goes to the very same text, then to the job's own client, and then by the wording. A pair that several clients have counts once.
- A manager who opens a job sees the same matches as its freelancer, and sees them after it's finished too.
- Forbidden pairs add a little time to a reply, about 20 ms for 200,000. A freelancer could guess from that how many there are, but not what they say.

### Words
- Case and punctuation don't count as changes, but accents and symbols such as €, % and ‰ do. Case is the same in every language, and ß is the same as ss, so that "STRASSE" is "Straße" in capitals.
- Each Chinese or Japanese character counts as a word. A hyphen, an apostrophe, a point, a comma or a colon with no space on either side joins two words into one, so "5-10" is one word and "5–10" is two.
- A wide or a non-breaking hyphen is a hyphen, and a wide or an Arabic point or percent sign is the plain one. Characters that can't be seen, such as a soft hyphen, don't count.
- A hyphen, an en dash or a minus directly before a number is its sign, and the three are the same sign. The number may begin with a currency symbol, as in "-US$40" or "-€ 40", or with a leading point, and may be in any script's digits, or a fraction such as ½. A point directly before a digit is a leading point, unless it directly follows another point. Each is part of its number's word, and is marked with it, so ".5", "0.5" and "5" are three different words.
- There's no sign or leading point directly after another word, as in "5-10", "COVID-19" or "3.5", unless that word is a Chinese or Japanese character. A sign may also follow a symbol such as =, ≤ or $. A hyphen or an en dash with a space after it is punctuation, and a minus with one is a symbol. An em dash isn't a sign, and nor is a dash before a currency's code, which can't be told from a word.

### Entering text
- Blank text includes zero-width spaces such as U+200B, and control characters such as U+0000. It's left out when a job is cut into sentences or a paste into rows, and doesn't count as a translation, a name, a title or a note. If an earlier release let a job keep a blank sentence or translation, the job is added to the memory without that sentence.
- A line break always ends a sentence. Unless "Each line is one sentence" is ticked, so does a Chinese or Japanese stop, and any other that has a space after it, isn't followed by a small letter, and doesn't follow an initial or a common abbreviation. A no-break space alone isn't enough. Closing quotes and brackets stay with their sentence, and a straight quote after a stop is taken for a closing one.
- Each pasted row is one pair, even if a quotation runs over several, and one bad row stops the whole paste. Straight quotes around a whole cell may be taken for the spreadsheet's own, and dropped.
- "Add a pair" empties its two texts as soon as it's pressed, and takes the next pair while that one is being saved. Its client and languages change only when she changes them. A pair that's refused comes back to the form, or is quoted under it with "Try again" if she has gone on. The dialog can't be closed during a save.

### Working on a job
- Translations are saved as they're typed. What hasn't been sent yet waits on the freelancer's device.
- After a freelancer has tried one match or several, Undo gives back what they last typed. Once Undo has run out, the match counts as what they typed.
- A job's sentences are shown 20 to a page. The shortcut in a page's last sentence shows the next page's at once, even with no connection, and their matches follow. If that page hasn't come by the end of it, the one after has empty fields that say "Getting this sentence…". What's typed in those is saved too, and they're asked before it replaces a translation.
- Going into a sentence while another page is on its way calls off that page.
- A button goes to the first sentence that's blank or to check, and a refusal to finish names that sentence.
- A reassigned job keeps its translations. A freelancer who is disabled or promoted loses their unfinished jobs, which become unassigned.
- An unfinished job is overdue from the day after its date, by the reader's own calendar, but can still be worked on.
- Once a job is finished, its freelancer keeps its title and details, but not its text. A manager can send it back until it has been added to the memory. Deleting a job leaves its pairs there.

### Filling and checking
- "Fill known sentences" gives each sentence in the job that's blank or still to check the first of these, or else leaves it as it is:
  1. The translation of the lowest-numbered sentence with the very same text, among those that were typed or checked. This is a *filled repeat*.
  2. Its exact match's translation, and never that of one that's "Same words, not exact". If the job's own client has exact matches, only those count. If those that count differ at all in their translations, none is taken. This is a *filled match*.
- The screen says how many sentences changed, and how many were left because their matches disagree. One that's filled again with the text that it had hasn't changed, though it now counts as coming from the new source.
- A fill is marked "To check", for the manager too, and the job's progress counts these apart. Marks survive a restart and a reassignment.
- The freelancer checks one by editing it, by Use, by going on to the next sentence with the shortcut, or by "Accept this page", which stays in view down to the foot of the page. Only text that their screen showed is accepted, and the rest is left as it is.
- Typed text wins over a fill, with no question about a conflict, even if it's saved afterward, or the fill has been accepted meanwhile.
- A filled match that's still to check goes blank at once if its pair is corrected, moved or deleted, or the job may no longer use it. It stays blank until it's typed or filled again. A filled repeat stays.

### The count for a quote
- Until a job is added to the memory, and even before it's assigned, a manager sees its sentences and words under "Count for a quote", in three groups that add up to its totals. *Exact* are those that a match would fill, *Repeats* are any others whose very same text comes earlier in the job, and *To translate* are the rest.
- The count follows the memory and terms as they are now, whatever has been typed. Freelancers don't get it.

### Reversed pairs
- "Add reversed pairs" takes a client's own pairs in one direction, oldest first, and gives it each the other way round, as an ordinary pair. The text is neither cut nor changed.
- The screen says how many were added, there already, too long and left, which add up to the client's pairs in that direction. *Left* counts only those that another press would add.
- Correcting the words of either pair, or deleting it, leaves the other as it is. Nothing is reversed until the next press, which also brings back a reverse that has been deleted, corrected or moved.
