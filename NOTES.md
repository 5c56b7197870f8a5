# Notes

## Open questions
The spec is a short brief, so these were decided here. The owner may want otherwise.
- **Who is a teacher?** Anyone who starts a class is its teacher. Students join with its code.
- **Can an opened jar be sealed again?** No. Opening it ends the experiment, and the teacher can give
  the student another.
- **May the teacher look inside a sealed jar?** No. They see what the student sees.
- **What if a species is eaten to extinction, with no shortage behind it?** That can't happen: the last
  of the algae are out of the grazers' reach.

## Rules that must always hold
1. The carbon and the nitrogen in my sealed jar never change by a single unit.
2. When food or oxygen runs short, it's shared by need, whatever order I added the species in.
3. A species that has died out never comes back, and I'm told which shortage killed it.
4. Once my jar is sealed, only its place by the window can be changed, and only from now on.
5. My jar fares the same whether I visit it every hour or never.
6. Until I open my jar, nobody sees more than its cloudiness and its visible animals.
7. Only my teacher and I can see my jar, and only I can stock, seal, move or open it.
