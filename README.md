# A World in a Jar

An idle ecology game, as an HTTP service. A teacher gives each student a jar and a choice of algae,
grazers, snails, microbes and minerals. The student stocks it and seals it, and from then on can only
move it nearer to the window or further away. Visits show how cloudy the water is and which animals
can be seen. Opening the jar ends it, and reveals the population curves and the shortage behind each
extinction. The score is the number of days for which it had both algae and animals. A teacher can also
set one experiment for the whole class, and compare the results.

## Running it

    stet build
    tmp/main

It listens on 127.0.0.1:8080 and keeps its data in data/. `HOST`, `PORT` and `DATA` change those.

**Anyone who can reach the server may sign up and teach,** and nothing limits what they store together. So
strangers can fill it, and sealing a jar then gets 507, in every class. Keep it where only your school can
reach it.

In another shell, this plays a jar in which a day takes a tenth of a second:

```sh
api() { curl -s -X "$2" "127.0.0.1:8080$3" -H "Authorization: Bearer $1" ${4:+--json "$4"}; }
sign_up() { curl -s 127.0.0.1:8080/join --json "{\"name\":\"$1\",\"password\":\"a long password\"}"; }
field() { grep -o "\"$1\":\"[^\"]*" | head -1 | cut -d'"' -f4; }

ann=$(sign_up ann | field token)
bo=$(sign_up bo | field token)

# Ann starts a class, Bo joins it, and she gives him a jar.
class=/classes/$(api $ann POST /classes '{"name":"Biology"}' | field id)
api $bo POST /enrollments "{\"code\":\"$(api $ann GET /classes | field code)\"}"
student=$(api $ann GET $class/students | field id)
jar=$class/jars/$(api $ann POST $class/jars "{\"student\":\"$student\",\"speed\":864000}" | field id)

# Bo stocks it, seals it, looks in on it, moves it and opens it.
api $bo PATCH $jar/stock '{"green_algae":3,"film_algae":3,"carbonate":12,"nitrate":10}'
api $bo PATCH $jar/stock '{"water_fleas":10,"ramshorn_snails":2,"bacteria":3}'
api $bo POST $jar/seal
sleep 3; api $bo POST $jar/visit
api $bo PUT $jar/place '{"place":"cupboard"}'
sleep 5; api $bo POST $jar/open
api $bo GET $jar/report.svg > /tmp/jar.svg
```

## Routes
Bodies are JSON. A write may have an `idempotency-key` header, which makes it safe to send again. NOTES.md
says what the repeat gets.
JAR stands for `/classes/:class/jars/:id`, and EXP for `/classes/:class/experiments/:id`.

| Route | Who | What |
|-|-|-|
| `GET /catalog` | anyone | The species, the minerals, the places and the usual choice |
| `POST /join`, `POST /login` | anyone | `{name, password}` gets a bearer `token` |
| `POST /logout`, `DELETE /me` | a member | Ends the session, or deletes the account |
| `GET /classes`, `POST /classes` | a member | Lists their classes, or starts one from `{name}` |
| `POST /enrollments` | a member | Joins a class by its `{code}` |
| `GET /classes/:class/students` | the teacher | Each student's `id` and `name` |
| `DELETE /classes/:class/students/:student` | either | Removes the student, with their jars. Leaving may get 409 `in_experiment` |
| `DELETE /classes/:class` | the teacher | Removes a class that has no students, with its experiments |
| `POST /classes/:class/jars` | the teacher | Gives out a jar: `{student, liters, speed, choice}` |
| `GET /classes/:class/jars` | either | All the jars, or a student's own. Pass `next` as `?from=` for more |
| `GET JAR` | either | Its stage, stock, place and any `experiment`, and its `web_days` once it's opened |
| `DELETE JAR` | the teacher | Throws it away |
| `PATCH JAR/stock` | the student | Sets the portions of the things named, until it's sealed |
| `PUT JAR/place` | the student | `{place}` is `cupboard`, `bookshelf`, `desk` or `windowsill` |
| `POST JAR/seal`, `POST JAR/open` | the student | Starts its clock, and stops it |
| `POST JAR/visit` | either | The day and time, the cloudiness and the visible animals |
| `GET JAR/report`, `GET JAR/report.svg` | either | An opened jar's curves and extinctions, as data or a picture |
| `POST /classes/:class/experiments` | the teacher | Gives every student a jar: `{name, due, days, liters, speed, choice}` |
| `GET /classes/:class/experiments` | either | The class's `experiments`, oldest first |
| `PATCH EXP` | the teacher | Changes its `{due}` to another time in the future, and counts its `ended_jars` |
| `POST EXP/jars` | the teacher | Gives a jar to a `{student}` who has none in it, until it's due |
| `DELETE EXP` | the teacher | Removes it, with its jars |
| `GET EXP/results`, `GET EXP/results.csv` | the teacher | A ranked row for each student, as data or a spreadsheet |

A new jar needs only `student`. `liters` is 1 to 10, and 2 by default. `speed` is the jar's hours for
each real hour, up to 31,536,000, and by default is 24, or a day an hour. `choice` is the most portions
of each thing, up to 100, and what it leaves out isn't on offer.

## Experiments
An experiment needs a `name` and a `due` in the future, such as `2027-03-01T12:00:00.000Z`. `days` is 1 to
3,650, and 3,650 by default. If any student has no room for a jar, it's 409, and nothing is made.

A sealed jar's time is up when it has lived `days` days, or at `due`, whichever is first. It then opens by
itself, as if its student had opened it at that moment, even if the server was down. One that isn't
sealed before `due` is `missed`, and can't be used any more.

Those jars are worked out in the background, one at a time, and classes take turns. Until then, a
request that needs the outcome gets 503 `not_ready`. For 500 ten-year jars that lasts about 20 s, and
another class waits about 0.2 s at most. slow/full_backlog.stet checks that, and says how to run it.

The teacher can move `due` earlier or later, even once it has passed. Jars that are still running or being
stocked then go by the new one, and so does giving out jars. A jar whose time was already up stays opened or
missed. The answer is the experiment with `ended_jars`, which is how many of its jars the new `due` didn't reach,
including those that have yet to be worked out. For 500 jars, the change takes about 5 ms.

A student who has a sealed or opened jar in one of the class's experiments can't leave by themselves, and gets
409 `in_experiment`. The teacher can still remove them. Deleting their account still erases their jars, so
that's one way to wipe out a result, and they could then join again under the same name.

Each of the results' `rows` has `student`, `name`, `jar`, `stage`, `stock` and `place`. Once the jar is opened
it also has `rank`, `web_days`, `days_sealed`, `is_web_alive` and `extinctions`, which are null until then. A
student without a jar has the stage `no_jar`. `rank` is one more than the number of higher scores, and rows
go by rank and then by name. `shortages` counts the extinctions that each shortage caused.

## When it's busy
Ten years in a jar take about 30 ms to work out, and changes are saved one at a time. So visits, moves and
openings wait their turns, class by class, and other requests go ahead of them. If 500 students open their
ten-year jars at once, the last is answered after about 15 s. Meanwhile another class waits about 0.2 s at
most, and so does a seal or a change of `due` in the busy class. So one that's sent a second before `due`
counts. slow/full_rush.stet checks that, and says how to run it.

A request's time is still when the server gets to it, and these are the limits:
- With more busy classes, a seal or a change of `due` waits about 0.3 s. But a jar that has over a month to
  catch up on, or that lives a month in a minute, waits about 60 ms more for each of those classes.
- A visit, a move or an opening that has waited a minute gets 503 `busy`, and changes nothing. That takes
  about 2,000 ten-year jars at once.
- Three of them can wait for each MiB of `STET_MEMORY`, so a class of 500 needs 256M, and about 2,000 open
  files. Past that, other visits, moves, openings and logins wait too, though a seal or a new `due` doesn't.
- A stalled disk, or a flood of other requests, can still make a request late.

## What happens in a jar
Everything is counted in whole units, and a unit of tissue holds six of carbon and one of nitrogen.
In each hour:
1. Algae grow on light, carbon and nitrogen, and give off oxygen.
2. Grazers and ramshorn snails eat algae. Microbes and trumpet snails eat dead matter.
3. Everything breathes, which returns carbon and nitrogen to the water. Without oxygen, it suffocates.
4. Some of everything dies, and a little dead matter sinks into the sediment for good.
5. Spare oxygen bubbles into the air under the lid, and seeps back only slowly.

So a jar with no microbes clogs with dead matter, one with too many minerals blooms and suffocates, and
even a good one runs down, usually in a year or two. The hours are worked out when someone next visits,
moves or opens the jar, so it lives on while nobody looks, and while the server is down.

src/world.stet has the hour, src/species.stet the species, src/jar.stet a jar's life, src/access.stet
who may do what, src/replies.stet what they're told, src/results.stet how a class is ranked,
src/turns.stet who waits, and src/state.stet what's saved. NOTES.md has the smaller rules.

## What's proved, and what isn't
The proofs take the store and the other libraries at their word, and assume that memory and time don't
run out. Below, a jar's readings are the points of its curves.

**Proved of a jar:**
- No hour, visit, move or opening changes a sealed jar's total carbon or nitrogen. Nor its oxygen,
  counting what's in the water, in the air and bound to dissolved carbon.
- In every hour, each food and the water's oxygen are shared out once, and nothing eats or breathes in
  any other way. Each species gets its whole need if there's enough, and otherwise its part in
  proportion to need, rounded down, wherever it stands in the list. How much food is within reach, and
  the strength of the sun, are only tested.
- A species that has died out stays gone, and none is added. Each one that's gone has an extinction on
  record, with the hour that it died in and the shortage with the highest recent cost, and the report
  gives that hour and that shortage. Working out the costs, and when too few are left, is only tested.
- A report's score is the whole days until the last algae or the last animals died, whichever went
  first, or until the opening if both are alive.
- Working out a jar's hours later gives the same contents and readings as following it live. A visit
  makes no difference to any later visit, move or opening, unless the clock is set back in between.
- A sealed jar can't be restocked or unsealed, and its age never goes back. An opened or missed one
  never changes.
- An unopened, sealed jar can always be visited, moved and opened, unless its time is up: none of its
  arithmetic overflows in any hour of its ten years. That the store then takes it, and that its report
  and its picture can be made, is only tested.

**Proved of a jar in an experiment.** Each jar has its own copy of `due` and `days`, and these rules go by
that copy. That it gets them from its experiment is only checked on every save.
- Its time is up at `due`, or once it has lived its days, and no sooner. From then on it can't be stocked,
  sealed, moved, visited or opened by a request.
- It never lives an hour past its time. When it opens by itself, it has lived just the hours up to then. Its
  contents and readings are the same however late they're worked out, and whether or not it was visited.
  That the background job does work them out, and how soon, is only tested.
- A new `due` changes nothing else in it, and can't be before an hour that it has lived. A jar only refuses
  one in the future if it's ahead of the server's clock, as when that has been set back. Once its time is
  up, a new `due` makes no difference to it, even if its result has yet to be worked out. That `ended_jars`
  counts just those jars is only tested.
- A rank is one more than the number of higher scores among the rows. Which rows there are, their order,
  that they agree with the reports, the `shortages` and the spreadsheet are only tested.

**Proved of what's saved,** for every route and job:
- Only its teacher changes a class. Students enroll themselves, and only they or their teacher undo it.
  That they need the class's code is only tested.
- Only the teacher sets, changes or removes an experiment, and only its `due` can change. Only the teacher
  changes a jar's `due`, to a time in the future, and not once the jar's time is up.
- A jar is given out empty by the teacher. Only its student stocks, seals, moves or opens it, except that
  once its time is up, it's opened where it stands or marked as missed, and can change in no other way.
  Its stock is within the teacher's choice, and it's sealed with just that stock inside.
- Only its teacher or its student removes a jar. Once it has been sealed in an experiment, only its teacher
  does, unless its student's account has been deleted. That a student can't throw any other jar away, short of
  leaving the class, and that those jars don't stop them from leaving, is only tested.
- A sealed jar that changes in more than its `due` has lived exactly the hours on the clock, as far as its
  time allows, in the place where it stood, and those hours' readings are saved with it. Readings are never
  rewritten, and only go once their jar has.

Every save is checked against those rules too, and refused if it breaks one. That check doesn't live the hours
again: it looks at the jar's hour, totals, species and extinctions, and leaves the rest to the proof.

It's also proved that no change deletes more than one jar's readings, so that a removal stays small. That
a removed student's jars go, and then their readings, is only tested.

It's proved too that no request lives a jar's hours without waiting for a turn. That the turns are small
enough, and so how soon anyone is answered, is only tested.

**Proved of replies** (src/privacy.stet):
- Until a sealed jar is opened, no reply or refusal about it depends on what's inside or on its readings,
  whoever asks, except for a visit's cloudiness and animals. Those are the drifting algae and bacteria as
  one percentage, and a count of each animal that's in view. This covers its row in the results too,
  whether it takes a new `due` or lets its student leave, and the size of its turn.
- Once a jar's time is up, its stage is never given as `stocking` or `sealed`. That's proved only until the
  jar is saved as opened or missed, and from then on it's only tested. A write that's repeated with its
  idempotency key is an exception, since it gets its first answer.
- To anyone but its student and their teacher, a request to see, visit or change a jar gets just what it
  would if there were no such jar.

These cover the functions in src/replies.stet, which are the only way for a route to look inside a jar.
They stop at the handlers: that those pass the real caller and time and add nothing, how a list is paged
or ranked, and the other routes and other jars' replies are only tested, as by playing every route in two
worlds that differ in the secret. Nothing covers timing, and a dead jar does catch up faster than a living one.

**Only checked on every save:** that no student has two jars in one experiment; that a jar is given for an
experiment before it's due, and as the experiment says; that a new `due` goes to an experiment and all of its
jars whose time isn't up, or to none; that an experiment's jars go with it, and it goes with its class; and
the quotas on classes, students, experiments and jars.

**Only tested:** the ecology itself, hour by hour against a plain model (src/plain.tests); that the order
of stocking makes no difference; each point of a report's curves, against the same model; what its picture
shows; and that jars and a new `due` come through crashes, failed disks, racing requests and a clock that's
set back.
