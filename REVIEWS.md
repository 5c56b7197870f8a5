# Reviews

## 2027-01-09, at 065ac2b
Everything was tried on the server from `stet build`, on four cores. One bug was found.

### Bug: a seal or a new `due` that's sent in time is lost while another class opens its jars
**Input.**
1. In another class, each of 500 students seals a jar with `speed` 31,536,000 on the bookshelf, stocked with
   `long_lived` from test/helpers.stet. Ten seconds later, the jars are ten years old.
2. Ann has an experiment with the default `speed` and `days`. Bo has sealed the usual stock, and cy has
   stocked his jar.
3. Seven seconds before Ann's `due`, the 500 students each send `POST JAR/open`, all at once.
4. Five seconds before it, cy sends `POST JAR/seal`, and Ann sends `PATCH EXP` with a `due` an hour later.

**The right answer.** Both get 200, and both jars are `sealed` and run for the extra hour. The requests reached
a running server in time, and NOTES.md says that a seal or a change of `due` counts even in the last instant
before `due`. What another class does shouldn't cost Ann's class its experiment.

**What it did.** Both waited 19 s, and 26 s in a second run. Cy got 409 `missed`. Ann got **200**, and the list
showed the new `due`, but bo's jar was `opened` at the old one, and cy's was `missed`. Nothing told her so, and
no later `due` brings them back.

It takes long-lived jars and many students, and the margin shrinks with the crowd. With 30 students, requests
sent 0.5 s early waited 1.6 s, and ended the same way. A burst of 500 visits held up another class's write for
8 s. One account that opened 500 jars at once held up nobody, and the background job no more than 0.13 s.

### For the owner to decide
- **Should a `due` that was typed too early be mendable once it has passed?** This is the first open question
  in NOTES.md. The change gets 200, but a stocked jar stays `missed`, sealing it gets 409 `missed`, and giving
  another gets 409 `has_jar`. The teacher has to replace each jar, and each student has to stock again, though
  the ticket says that nobody has to. The 200 doesn't say how many jars kept the old `due`.
- **Should a teacher be able to shut out a student who has already left?** Removing them gets 404, so the
  code stays as it is, and they can join again. It only changes when a current student is removed.
- **Is a repeated write's answer as you want it?** NOTES.md says that it gets its first answer. So a repeated
  seal says `sealed` after the jar has opened by itself. But a repeated `POST /classes` gets 409 `already_done`,
  and a repeated `POST /join` gets 409 `taken`. Nothing is made twice.

### Tried, and found right
- 300 randomly stocked jars in five experiments, with visits, moves, openings and changes of `due` at the same
  time, and a kill in each. Carbon and nitrogen added up at every point of the 280 reports. No extinct
  animal was seen, and the reports, ranks, shortages and spreadsheets agreed. Each picture was well formed.
- A ten-year jar that was visited 11,742 times had the same report as one that was left alone.
- A class of 500 with 20 experiments: ending 500 ten-year jars (26 s), changing `due`, the quotas on students
  and jars, a restart, and deleting an experiment and then the teacher. Also 40 classes ending together.
- Odd `due`s (leap seconds, offsets, microseconds, the year 9999), each across a restart. Odd names in the
  spreadsheet, bad bodies and cursors, and joining a class while deleting the account.
- Data that was saved by the last build before experiments.

A full disk and a clock that's set back were left to the project's own tests.
