# Notes

## Open questions
The brief is silent on these. Each says what the program does today.

1. **Does naming a competitor work both ways?** No. If Alder names Birch, Birch's jobs never get Alder's sentences, but Alder's jobs still get whatever Birch shares.
2. **May a competitor benefit at second hand?** No. A translation that was written beside another client's match stays under that client's terms too, even once it's in the memory under a new owner. So if that client stops sharing, the new owner's own jobs lose the pair as well.
3. **May one freelancer work for two competitors at once?** Yes, but the manager is warned when she chooses them. The app can't stop a person from remembering what they've read.
4. **What happens to a match that was already copied into a translation when its client stops sharing?** The match disappears at once, and the translation stays in that job.
5. **How close is close enough?** At most half as many words have to change as the job's sentence has. A looser limit would show more of the memory.

## Rules that must always hold
### Who may do what
- Nobody joins without an invitation, and a visitor sees nothing.
- A **manager** keeps the clients, their terms, the memory and the jobs, and can read all of them. She invites and disables freelancers. An **admin** is a manager who also gives out roles.
- A **freelancer** sees only the jobs that are assigned to them. They can't browse or search the memory, or see the list of clients, anyone's terms, or which other client a match came from.
- Only a manager changes a client, the memory, or who has a job.
- Only a job's freelancer writes its translations and marks it finished.

### Matches
- A freelancer sees matches only for their own unfinished jobs.
- A client's sentences are used for another client's job only if the first allows reuse and hasn't named the second as a competitor. They can always be used for the client's own jobs.
- Material that a client has forbidden never appears, and never affects a match count or the order of the matches.
- A change of terms applies at once, even to jobs that are under way.
- Closeness is the fewest words that have to be added, removed or replaced. The closest matches come first.
- The same job, memory and permissions always give the same matches in the same order.

### Jobs
- A job's client, languages and sentences never change, so nobody can use a job to fish in the memory.
- A job can't be finished while a sentence has no translation, and a finished job's translations don't change.
- Nothing refers to a client who has been deleted.
