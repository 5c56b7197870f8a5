# Notes

## Rules that must always hold
1. The carbon and the nitrogen in my sealed jar never change by a single unit. No oxygen is made or lost
   either: algae free it from dissolved carbon, and breathing binds it again.
2. When food or oxygen runs short, it's shared by need, whatever order I added the species in.
3. A species that has died out never comes back, and I'm told which shortage killed it.
4. Once my jar is sealed, only its place by the window can be changed, and only from now on.
5. My jar fares the same, and has the same result, whenever anyone visits or looks, or if nobody does.
6. Until my jar is opened, nobody sees more of what's happening inside than its cloudiness and its visible
   animals. That goes for my teacher too, and for an experiment's results.
7. Only my teacher and I can see my jar, and only I can stock, seal, move or open it. The one exception
   is that a jar in an experiment opens by itself when its time is up.
8. My score counts only the whole days through which my jar had both algae and animals, so it's 0 if the jar
   never had both.
9. Whatever I put in my jar and however long I leave it, I can still visit it and open it, until its
   time is up in an experiment. It never lives an hour past that time.
10. No student has two jars in one experiment.
11. Only the class's teacher can change an experiment, and only its `due`. The change is made for the whole
    class or not at all, and it outlasts a restart. It brings back no jar that's opened or missed, and
    `ended_jars` counts just the jars that it didn't reach.
12. One busy class doesn't cost me a seal or a new `due` that I sent a second or more before `due`, and one
    that's sent late still revives no jar.
13. Once my jar in an experiment is sealed, only my teacher can take it away, unless I delete my account.

## Other rules
**A jar**
- It starts on the desk, and can be moved before it's sealed. It needs something alive to be sealed.
- Its own time starts at dawn, 06:00, whenever it's sealed. Days and nights are twelve hours each.
- A visit, a move or an opening counts from when its turn comes, and not from when it was sent. A move then
  counts from the start of the jar's hour that's under way.
- An opened jar can't be sealed again, but the teacher can give the student another.
- If the server's clock is set back, a jar waits for it. One that has been saved as opened or missed
  stays so.

**Life inside**
- Nearer the window is brighter, but also warmer, which makes everything breathe faster.
- Units that can't be shared evenly stay in the water, or uneaten.
- A species dies out once it has gone short of something, and an hour's feeding and breathing leave less
  than half a body of an animal, or 2,000 units of anything else.
- Nothing is eaten to extinction: the last of the algae are out of the grazers' reach.
- The shortage behind an extinction is food, oxygen, light, carbon or nitrogen: the one that cost the
  largest part of the population, where a cost counts for half as much after about four days.
- Cloudy water hides fleas and copepods, and most trumpet snails hide by day. So an animal that can't be
  seen may still be alive.
- The curves have a point at each dawn and dusk, and end at the opening or with the last life. Each point
  says where the jar stood then, so moving a dead jar doesn't change them.

**Experiments**
- A jar's time is up at `due` itself, and it lives only the whole hours before then. A seal or a change of `due`
  counts if the store gets to it before then, though a jar may read as `missed` or `not_ready` until that's
  saved. A new `due` that a running jar is already past, as when the clock has been set back, gets 400 `past_due`.
- Until a sealed jar whose time is up has been worked out, reading it, its report, a page of jars that reaches it
  or its experiment's results gets 503 `not_ready`. In every other way it's already opened: changing or
  visiting it gets 409 `opened`, a later `due` doesn't bring it back, and it keeps its student from leaving.
- If the teacher throws away a jar that's in an experiment, its student has none there, and can be given
  another until `due`.
- In results, names are sorted without regard to capitals, and accented letters come after z. Extinctions go
  by their hour, and then in the catalog's order.
- The spreadsheet is UTF-8 with no byte-order mark, and its lines end in CR LF. A name with a comma, a
  semicolon or a quote is put in quotes, and one that begins with `=`, `+`, `-` or `@` gets a `'` in front.

**Classes and accounts**
- Giving a jar to someone who isn't in the class gets 404.
- A student who leaves a class or is removed loses even their jars in its experiments, and rejoining brings
  no new ones. The class's code changes only when the teacher removes a student.
- Deleting a teacher's account deletes their classes, and their students' jars.
- When a student or an experiment goes, the jars' readings are deleted in the background, just afterward.
- A write that's repeated with its idempotency key gets its first answer, even if the jar's time is now up.
  The exceptions: starting a class again gets 409 `already_done`, signing up again gets 409 `taken`, logging
  in again gets a new token, and logging out or deleting an account again gets 401.
- Quotas: a jar's clock stops at 3,650 days, a student has 20 jars in a class, a class has 500 students
  and 50 experiments, and a member teaches 50 classes and takes 50.
