# Reviews

## 2027-01-09, at b8f7263
This one looked where the review below didn't, on the server from `stet build`, on four cores. No new bug was
found. The code hasn't changed since that review, so its bug and its questions are still open.

### For the owner to decide
Each of these was seen, and none breaks a rule as README.md and NOTES.md give it.
- **Should a student be able to wipe out a bad result?** Cy's jar had opened with 21 days, at rank 2. He left
  the class and joined again with the same code. His row became `no_jar`, just like a latecomer's, and Ann
  could give him a fresh jar (201). His result is gone for good, and nothing tells her that he had one.
- **Should a student be able to try a stock out first?** Two accounts from outside the class started their own,
  and ran the same stock at top speed. In ten seconds they had just the populations and the score, 560 days,
  that the real jar later gave. So anyone can learn what's inside a sealed jar from its stock and its moves,
  or search for the best stock before sealing.
- **Should a stranger be able to fill the server?** Anyone can sign up, and nothing limits the total. Twenty
  accounts stored 190 MB of curves in under two minutes. With `STET_MEMORY=128M`, 400 accounts filled the memory
  with empty jars in 21 s. A student in another class then got 507 for a seal, and was `missed` at `due`.
- **Does it matter that a visit's speed shows whether a jar is alive?** After ten years, two jars both showed
  clear water and no animals. The visit took 50 ms for a well-stocked one, and 3 ms for one that had been left
  to die in the cupboard. It should only show in a jar that has months to catch up on.

### Tried, and found right
- 1,200 random jars of 1 to 10 liters, in every place, for ten years. The date of each of their 5,774 extinctions
  agreed with its curve, and every point and extinction label in the pictures agreed with the report. For each
  species and shortage, the two least likely cases were read against the curves, and the blame was fair.
- 500 students at once logging in, listing their jars among 10,000, fetching ten-year reports and pictures, and
  leaving or deleting their accounts. Nobody was refused, and another class waited 0.8 s at most.
- 1,000 classes whose ten-year jars ran out together. Another class's writes waited 0.1 s, and its results 0.9 s.
- The journal and the tables cut short, changed by a bit or removed. The server refused to start, answered 500
  `damaged`, or gave the right reports, and never gave a wrong one. Also a second server on the same data, and
  data behind a link.
- Writes that failed at a limit on file size while 30 jars were ending. The results got 503, and were ready
  3 s after the limit was lifted, with no reading missing. With memory full, logging in, changing `due`,
  ending jars, removals and a restart all still worked.
- Another student's idempotency key, a removal that's repeated after the student has rejoined, a deleted
  account's name taken again, odd stock bodies, codes and paths, and deleting a jar with 65,000 visits.

A clock that's set back and a disk that's really full are still left to the project's own tests.

## 2027-01-09, at 065ac2b
Everything was tried on the server from `stet build`, on four cores. One bug was found.

### Bug: a seal or a new `due` that's sent in time is lost while another class opens its jars
**Input.**
1. In another class, each of 500 students seals a jar with `speed` 31,536,000 on the bookshelf, stocked with
   `long_lived` from test/helpers.stet. Ten seconds later, the jars are ten years old.
2. Ann has an experiment with the default `speed` and `days`. Bo has sealed the usual stock, and cy has
   stocked his jar.
3. Seven seconds before Ann's `due`, the 500 students each send `POST JAR/open`, all at once.
4. Five seconds before it, cy sends `POST JAR/seal`, and Ann sends `PATCH EXP` with a `due` an hour later.

**The right answer.** Both get 200, and both jars are `sealed` and run for the extra hour. The requests reached
a running server in time, and NOTES.md says that a seal or a change of `due` counts even in the last instant
before `due`. What another class does shouldn't cost Ann's class its experiment.

**What it did.** Both waited 19 s, and 26 s in a second run. Cy got 409 `missed`. Ann got **200**, and the list
showed the new `due`, but bo's jar was `opened` at the old one, and cy's was `missed`. Nothing told her so, and
no later `due` brings them back.

It takes long-lived jars and many students, and the margin shrinks with the crowd. With 30 students, requests
sent 0.5 s early waited 1.6 s, and ended the same way. A burst of 500 visits held up another class's write for
8 s. One account that opened 500 jars at once held up nobody, and the background job no more than 0.13 s.

### For the owner to decide
- **Should a `due` that was typed too early be mendable once it has passed?** This is the first open question
  in NOTES.md. The change gets 200, but a stocked jar stays `missed`, sealing it gets 409 `missed`, and giving
  another gets 409 `has_jar`. The teacher has to replace each jar, and each student has to stock again, though
  the ticket says that nobody has to. The 200 doesn't say how many jars kept the old `due`.
- **Should a teacher be able to shut out a student who has already left?** Removing them gets 404, so the
  code stays as it is, and they can join again. It only changes when a current student is removed.
- **Is a repeated write's answer as you want it?** NOTES.md says that it gets its first answer. So a repeated
  seal says `sealed` after the jar has opened by itself. But a repeated `POST /classes` gets 409 `already_done`,
  and a repeated `POST /join` gets 409 `taken`. Nothing is made twice.

### Tried, and found right
- 300 randomly stocked jars in five experiments, with visits, moves, openings and changes of `due` at the same
  time, and a kill in each. Carbon and nitrogen added up at every point of the 280 reports. No extinct
  animal was seen, and the reports, ranks, shortages and spreadsheets agreed. Each picture was well formed.
- A ten-year jar that was visited 11,742 times had the same report as one that was left alone.
- A class of 500 with 20 experiments: ending 500 ten-year jars (26 s), changing `due`, the quotas on students
  and jars, a restart, and deleting an experiment and then the teacher. Also 40 classes ending together.
- Odd `due`s (leap seconds, offsets, microseconds, the year 9999), each across a restart. Odd names in the
  spreadsheet, bad bodies and cursors, and joining a class while deleting the account.
- Data that was saved by the last build before experiments.

A full disk and a clock that's set back were left to the project's own tests.
