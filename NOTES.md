# Notes

## Open questions
- None.

## Rules that must always hold
### Who may do what
- Nobody joins without an invitation, and a visitor sees nothing.
- A **manager** keeps the clients, their terms, the memory and the jobs, and can read all of them. She invites and disables freelancers. An **admin** is a manager who also gives out roles.
- A **freelancer** sees only the jobs that are assigned to them. They can't browse or search the memory, or see the list of clients, anyone's terms, or which other client a match came from.
- Only a manager changes a client, the memory, or who has a job. Nobody can overwrite a client's terms from a screen that's out of date.
- Only a job's freelancer writes, fills and checks its translations, and marks it finished.

### Forms and typing
- A form saves the client, languages and competitors that it shows.
- A competitor stops being barred only when a manager who has seen it named removes it.
- What a freelancer types goes only into the sentence that they've moved to, and none of it is silently lost.
- A pasted cell is saved as it was copied, apart from spaces at its ends and a spreadsheet's quoting.

### Matches
- A freelancer sees matches only for their own unfinished jobs.
- A client's sentences are used for another client's job only if the first allows reuse and hasn't named the second as a competitor. They can be used for the client's own jobs, unless a lender forbids it.
- Naming a competitor works one way. If Alder names Birch, Alder's jobs still get whatever Birch shares.
- A translation that was written beside a client's match stays on that lender's terms too, whatever changes before or after it's saved, and even once it's in the memory under a new owner. So if the lender stops sharing, the new owner's own jobs lose the pair as well.
- A translation never loses a lender, and gains one only through a match that its job has had, or the pair that it's the reverse of.
- A pair that a job has never been allowed to use leaves no trace in it.
- Material that's forbidden now never appears, and never affects a match count or the order of the matches.
- No amount of pairs, permitted or forbidden, can use up the memory of a job's requests.
- A change of terms applies at once, even to jobs that are under way. A match that was already copied into a translation stays in that job, unless a fill put it there and it's still to check.
- Two sentences that differ in a number's sign or leading point never count as having the same words.
- Closeness is the fewest words that have to be added, removed or replaced. At most half as many may change as the job's sentence has, and the closest matches come first.
- The same job, memory and permissions always give the same matches in the same order.

### Filling
- A finished job has only translations that a freelancer typed or checked, and filling never replaces one of those.
- A filled translation stays on the terms of every client whose words it came from.
- A pair that a job may not use is never taken by a fill, never stops one, and never affects the count for a quote.

### Reversing
- Only a manager reverses pairs.
- Reversing changes no pair that's already in the memory, and never gives a client the same pair twice.
- A reversed pair stays on the terms of every client who has a say in its original, including one who gains that later by a move.

### Jobs
- A job's client, languages and sentences never change, so nobody can use a job to fish in the memory.
- A job can't be finished while a sentence is blank or still to check, and a finished job's translations don't change.
- Every job that can be finished can be added to the memory.
- A freelancer may work for two competitors at once, but the manager is warned when she chooses them.
- Nothing refers to a client who has been deleted.

### Size
- A job opens and saves when it may draw on 300,000 pairs of up to 90 words, even if they all resemble one of its sentences. README.md's limits give the one known exception, which stays as built.
- Filling or counting 2,000 sentences against 300,000 pairs takes under ten seconds.
- One press of "Add reversed pairs" takes under ten seconds, even for a client with 300,000 pairs.
- Whatever is within the limits that we state is accepted, in any script, and a refusal for size names the limit.

## Other rules that people will notice
- A translation is written beside the matches that its sentence has at each save, and beside every match that the freelancer who saves it has been shown for that sentence. One that they were shown earlier counts, even if it had gone before they typed. One that only a manager or another freelancer saw doesn't.
- A match counts as shown once the freelancer's page, in a tab that's in view, has asked the server for it. Until then its place says "Getting matches…". So if it goes just then, or the connection does, it counts though it never reached the screen.
- A translation with the same words as the translation of a match that the freelancer was shown anywhere in the job is written beside that match too, whichever came first. Text with no words isn't a copy of anything, and nor is a filled match or its filled repeat until it's edited, since its source is known. The job's other sentences aren't affected.
- Moving a pair makes its new client a lender of every translation that was written beside it, and beside those, and so on, even past a pair or a job that has been deleted. The old client stays a lender, and no other translation changes.
- A pair's own client isn't listed among its lenders. But if it was written beside that client's match and is then moved, that client is listed and keeps its say.
- A new client shares nothing until its terms are saved. A competitor has to be a client, so add one that isn't yet. No two clients have the same name, whatever its case.
- A client can't be deleted while it has pairs or jobs, has lent to one, or is named as a competitor. A match that a freelancer has been shown counts as lent until that job is added to the memory or deleted.
- A match is in the same two languages as the job, in the same direction.
- Case and punctuation don't count as changes, but accents and symbols such as €, % and ‰ do. Each Chinese or Japanese character counts as a word. A hyphen, an apostrophe, a point, a comma or a colon with no space on either side joins two words into one, so "5-10" is one word and "5–10" is two.
- Case is the same in every language, and ß is the same as ss, so that "STRASSE" is "Straße" in capitals.
- A hyphen, an en dash or a minus directly before a number is its sign, and the three are the same sign. The number may begin with a currency symbol, as in "-US$40" or "-€ 40", or with a leading point, and may be in any script's digits, or a fraction such as ½. A point directly before a digit is a leading point, unless it directly follows another point. Each is part of its number's word, and is marked with it, so ".5", "0.5" and "5" are three different words.
- A wide or a non-breaking hyphen is a hyphen, and a wide or an Arabic point or percent sign is the plain one. Characters that can't be seen, such as a soft hyphen, don't count.
- There's no sign or leading point directly after another word, as in "5-10", "COVID-19" or "3.5", unless that word is a Chinese or Japanese character. A sign may also follow a symbol such as =, ≤ or $. A hyphen or an en dash with a space after it is punctuation, and a minus with one is a symbol. An em dash isn't a sign, and nor is a dash before a currency's code, which can't be told from a word.
- The three closest matches are shown, with the total if there are more. A tie goes to the very same text, then to the job's own client, and then by the wording. A pair that several clients have counts once, and only one copy lends it: the job's own client's, or else the one that the fewest other clients have a say in. A tie between copies is settled by the order in which the clients were added.
- Forbidden pairs add a little time to a reply, from which a freelancer could guess how many there are, but not what they say.
- A manager who opens a job sees the same matches as its freelancer, and sees them after it's finished too.
- A line break always ends a sentence. Unless "Each line is one sentence" is ticked, so does a Chinese or Japanese stop, and any other that has a space after it, isn't followed by a small letter, and doesn't follow an initial or a common abbreviation. A no-break space alone isn't enough. Closing quotes and brackets stay with their sentence, and a straight quote after a stop is taken for a closing one.
- A job's sentences are shown 20 to a page. One bad row stops a whole paste.
- Each pasted row is one pair, even if a quotation runs over several. Straight quotes around a whole cell may be taken for the spreadsheet's own, and dropped. A paste may be refused if one cell has a line break, and another has straight double quotes with none of the spreadsheet's around it.
- A client never has the same pair twice. Repeats are skipped when pairs are pasted or a job is added to the memory, and the pair that's there keeps the lenders that it had, since the client had those words already. A translation that a job has twice makes one pair, with the lenders of both.
- Text that has only spaces, including zero-width ones such as U+200B, and control characters, such as U+0000, is blank. It's left out when a job is cut into sentences or a paste into rows, and doesn't count as a translation, a name, a title or a note. If an earlier release let a job keep such a sentence, or be finished with such a translation, the job is added to the memory without that sentence. A pair, a name or a title that one saved like that stays, and is used like any other, but has to be put right before its form will save.
- After a freelancer has tried one match or several, Undo gives back what they last typed. It's offered for ten seconds, and after that the match counts as what they typed.
- Translations are saved as they're typed. What hasn't been sent yet waits on the freelancer's device.
- A reassigned job keeps its translations. A freelancer who is disabled or promoted loses their unfinished jobs, which become unassigned.
- Once a job is finished, its freelancer keeps its title and details, but not its text. A manager can send it back until it has been added to the memory. Deleting a job leaves its pairs there.
- An unfinished job is overdue from the day after its date, by the reader's own calendar. It can still be worked on.

### Filling and checking
- "Fill known sentences" gives each sentence in the job that's blank or still to check the first of these, or else leaves it as it is:
  1. The translation of the lowest-numbered sentence with the very same text, among those that were typed or checked. This is a *filled repeat*.
  2. Its exact match's translation. If the job's own client has exact matches, only those count. If those that count differ at all in their translations, none is taken. This is a *filled match*.
- "Same words, not exact" never fills. A sentence with no words, such as "***", has no matches, so only a repeat fills it.
- The screen says how many sentences changed, and how many were left because their matches disagree. One that's filled again with the text that it had hasn't changed, though it now counts as coming from the new source.
- A filled translation is marked "To check", for the manager too, and the job's progress counts these apart. Marks survive a restart and a reassignment. Translations from before there were fills count as typed.
- The freelancer checks one by editing it, by Use, by going on to the next sentence with the shortcut, or by "Accept this page". Only text that their screen showed is accepted, and the rest is left as it is.
- Typed text wins over a fill, with no question about a conflict, even if it's saved afterward. So it does over a fill that has been accepted meanwhile.
- A button goes to the first sentence that's blank or to check, and a refusal to finish names that sentence.
- A filled match counts as shown, and the translation is written beside it, but not beside the sentence's other matches. Of several copies of a pair, it's the one that would lend the match. A filled repeat takes on all that its original was written beside. Accepting adds no lender. Editing and Use are ordinary saves, and so is Undo after Use.
- A filled match that's still to check goes blank at once if its pair is corrected, moved or deleted, or the job may no longer use it. The sentence keeps its lenders, and stays blank until it's typed or filled again. Checked translations and filled repeats stay.

### The count for a quote
- Until a job is added to the memory, and even before it's assigned, a manager sees its sentences and words in three groups, which add up to its totals. *Exact* are those that a match would fill, *Repeats* are any others whose very same text comes earlier in the job, and *To translate* are the rest.
- The count follows the memory and terms as they are now, whatever has been typed. Freelancers don't get it.

### Reversed pairs
- "Add reversed pairs", on a client's page, takes that client's own pairs in one direction, and gives it each the other way round, with the text neither cut nor changed. The new pairs are listed, matched, filled from and counted like any other.
- One press adds up to 5,000, oldest first. A pair is skipped if its translation has over 1,000 characters, or if the client has its reverse, with the very same text. That reverse keeps the lenders that it had, and isn't tied to the skipped pair.
- The screen says how many were added, there already, too long and left, which add up to the client's pairs in that direction. *Left* counts only those that another press would add.
- A reversed pair counts as written beside its original. So it has the original's lenders, and moving the original, or a pair that the original came of, makes the new client a lender too. Moving the reversed pair leaves the original as it is, and the old client keeps its say in the one that was moved.
- Correcting the words of either pair, or deleting it, leaves the other as it is. Nothing is reversed until the next press, which also brings back a reverse that has been deleted, corrected or moved.

### The screens
- "Save terms" saves nothing while the competitors' field has text that hasn't been picked, unless that's blank. A message beside the field says to pick the name or clear it.
- A competitor whom another manager names or removes while the terms are open is added to the form or taken from it, beside her own changes. The form lists those that have been named, and if she had begun, her next save is refused once so that she can look.
- "Add a pair" empties its two texts as soon as it's pressed, and takes the next pair while that one is being saved. Its client and languages change only when she changes them. A pair that's refused comes back to the form, or is quoted under it with "Try again" if she has gone on. The dialog can't be closed during a save.
- The shortcut in a page's last sentence shows the next page's sentences at once, even with no connection, and their matches follow. If that page hasn't come by the end of it, the one after has empty fields that say "Getting this sentence…". What's typed in those is saved too, and they're asked before it replaces a translation.
- Going into a sentence while another page is on its way calls off that page.
- "Accept this page" stays in view as a freelancer scrolls, down to the foot of the page.
- The manager's count is headed "Count for a quote".
