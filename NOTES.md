# Notes

## Open questions
The spec is a short brief, so these were decided here. The owner may want otherwise.
- **Who is a teacher?** Anyone who starts a class is its teacher. Students join with its code. So
  anyone with two accounts can store about 200 MB, as 1,000 ten-year jars, and nothing limits the
  total. A student can also run a copy of their jar at top speed in a class of their own, and open
  that. The alternative is for the school to name its teachers.
- **Must a visit take as long whether the jar is alive or dead?** It doesn't. After a jar's week, a
  living jar answers about 0.2 ms later, and after ten years about 30 ms. The alternative is to live
  a dead jar's hours too, or to delay every visit.
- **May a student erase a bad result?** They can't delete a jar, but they can leave the class, which
  deletes all their jars, and join again with the same code. The alternative is for the teacher to keep
  the jars of a student who leaves.
- **Can an opened jar be sealed again?** No. Opening it ends the experiment, and the teacher can give
  the student another.
- **May the teacher look inside a sealed jar?** No. They see what the student sees.
- **What if a species is eaten to extinction, with no shortage behind it?** That can't happen: the last
  of the algae are out of the grazers' reach.

## Rules that must always hold
1. The carbon and the nitrogen in my sealed jar never change by a single unit.
2. When food or oxygen runs short, it's shared by need, whatever order I added the species in.
3. A species that has died out never comes back, and I'm told which shortage killed it.
4. Once my jar is sealed, only its place by the window can be changed, and only from now on.
5. My jar fares the same whether I visit it every hour or never.
6. Until I open my jar, nobody sees more than its cloudiness and its visible animals.
7. Only my teacher and I can see my jar, and only I can stock, seal, move or open it.
8. No oxygen is made or lost in my jar. Algae free it from dissolved carbon, and breathing binds it again.
9. My score counts only the whole days through which my jar had both algae and animals.
10. Whatever I put in my jar and however long I leave it, I can still visit it and open it.

## Other rules
- A jar starts on the desk, and can be moved before it's sealed. It needs something alive to be sealed.
- Its own time starts at dawn, 06:00, whenever it's sealed. Days and nights are twelve hours each.
- A move counts from the start of the jar's hour that's under way.
- Nearer the window is brighter, but also warmer, which makes everything breathe faster.
- Units that can't be shared evenly stay in the water, or uneaten.
- A species dies out once it has gone short of something, and an hour's feeding and breathing leave less
  than half a body of an animal, or 2,000 units of anything else.
- The shortage behind an extinction is food, oxygen, light, carbon or nitrogen: the one that cost the
  largest part of the population, where a cost counts for half as much after about four days.
- Cloudy water hides fleas and copepods, and most trumpet snails hide by day. So an animal that can't be
  seen may still be alive.
- The curves have a point at each dawn and dusk, and end at the opening or with the last life. Each point
  says where the jar stood then, so moving a dead jar doesn't change them.
- A jar that never had both algae and animals scores 0 days.
- If the server's clock is set back, a jar waits for it.
- A student who leaves a class or is removed loses their jars in it. Removing one also changes the code.
  The jars' readings are deleted in the background, just afterward.
- Deleting a teacher's account deletes their classes, and their students' jars.
- Quotas: a jar's clock stops at 3,650 days, a student has 20 jars in a class, a class has 500 students,
  and a member teaches 50 classes and takes 50.
