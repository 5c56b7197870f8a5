# A World in a Jar

This is an idle ecology game for a biology class, and it runs as an HTTP service. A teacher gives each student
a jar and a choice of algae, grazers, snails, microbes and minerals. The student stocks it and seals it, and
from then on can only move it nearer to the window or further away. Visits show how cloudy the water is and
which animals can be seen. Opening the jar ends it, and reveals the population curves and the shortage behind
each extinction. The score is the number of days for which it had both algae and animals. A teacher can also
set one experiment for the whole class, and compare the results.

## Running it
Build the server, and start it:

    stet build
    tmp/main

It listens on 127.0.0.1:8080 and keeps its data in data/. `HOST`, `PORT` and `DATA` change those.

**Anyone who can reach the server may sign up and teach,** and nothing limits what they store together. So
strangers can fill it, and sealing a jar then gets 507, in every class. Keep it where only your school can
reach it.

Run this example in another shell. It takes about ten seconds, and needs a server on which ann, bo and cy
haven't signed up yet. First Bo plays a jar in which a day takes a tenth of a second:

```sh
api() { curl -s -X "$2" "127.0.0.1:8080$3" -H "Authorization: Bearer $1" --json "$4"; echo; }
get() { curl -s "127.0.0.1:8080$2" -H "Authorization: Bearer $1"; echo; }
field() { grep -o "\"$1\":\"[^\"]*" | tail -1 | cut -d'"' -f4; }  # the last one with that name
sign_up() { curl -s 127.0.0.1:8080/join -d "name=$1&password=a+long+password" | field token; }

ann=$(sign_up ann)
bo=$(sign_up bo)

# Ann starts a class, Bo joins it, and she gives him a jar.
class=/classes/$(api $ann POST /classes '{"name":"Biology"}' | field id)
code=$(get $ann /classes | field code)
api $bo POST /enrollments "{\"code\":\"$code\"}"
student=$(get $ann $class/students | field id)
jar=$class/jars/$(api $ann POST $class/jars "{\"student\":\"$student\",\"speed\":864000}" | field id)

# Bo stocks it, seals it, looks in on it, moves it and opens it. Its picture is saved in /tmp/jar.svg.
stock='{"green_algae":3,"film_algae":3,"water_fleas":10,"ramshorn_snails":2,"bacteria":3,"carbonate":12,"nitrate":10}'
api $bo PATCH $jar/stock "$stock"
api $bo POST $jar/seal
sleep 3; api $bo POST $jar/visit
api $bo PUT $jar/place '{"place":"cupboard"}'
sleep 5; api $bo POST $jar/open
get $bo $jar/report.svg > /tmp/jar.svg
```

Then Cy joins too, and Ann sets an experiment whose jars live 100 days in one second:

```sh
cy=$(sign_up cy)
api $cy POST /enrollments "{\"code\":\"$code\"}"
light='{"name":"Light","due":"2099-01-01T12:00:00Z","days":100,"speed":8640000}'
experiment=$class/experiments/$(api $ann POST $class/experiments "$light" | field id)

# Each student now has a new jar. They seal the same stock, but in different places.
take_part() {
  jar=$class/jars/$(get $1 $class/jars | field id)
  api $1 PATCH $jar/stock "$stock"
  api $1 PUT $jar/place "{\"place\":\"$2\"}"
  api $1 POST $jar/seal
}
take_part $bo desk
take_part $cy cupboard

# The jars open by themselves, and Ann reads the results as data and as a spreadsheet.
sleep 2
get $ann $experiment/results
get $ann $experiment/results.csv
```

Bo ranks first, with a food web that's still alive after 100 days. Cy's lasted 23 days in the dark, and then
ran out of oxygen.

## Routes
Bodies are JSON. A write may have an `idempotency-key` header, which makes it safe to send again. NOTES.md
says what the repeat gets. JAR stands for `/classes/:class/jars/:id`, and EXP for
`/classes/:class/experiments/:id`.

| Route | Who | What |
|-|-|-|
| `GET /catalog` | anyone | The species, the minerals, the places and the usual choice |
| `POST /join`, `POST /login` | anyone | `{name, password}` gets a bearer `token` |
| `POST /logout`, `DELETE /me` | a member | Ends the session, or deletes the account |
| `GET /classes`, `POST /classes` | a member | Lists their classes, or starts one from `{name}` |
| `POST /enrollments` | a member | Joins a class by its `{code}` |
| `GET /classes/:class/students` | the teacher | Each student's `id` and `name` |
| `DELETE /classes/:class/students/:student` | either | Removes the student, with their jars. Leaving may get 409 `in_experiment` |
| `DELETE /classes/:class` | the teacher | Removes a class that has no students, with its experiments |
| `POST /classes/:class/jars` | the teacher | Gives out a jar: `{student, liters, speed, choice}` |
| `GET /classes/:class/jars` | either | A page of all the jars, or of a student's own |
| `GET JAR` | either | Its stage, stock, place and any `experiment`, and its `web_days` once it's opened |
| `DELETE JAR` | the teacher | Throws it away |
| `PATCH JAR/stock` | the student | Sets the portions of the things named, until it's sealed |
| `PUT JAR/place` | the student | `{place}` is `cupboard`, `bookshelf`, `desk` or `windowsill` |
| `POST JAR/seal`, `POST JAR/open` | the student | Starts its clock, and stops it |
| `POST JAR/visit` | either | The day and time, the cloudiness and the visible animals |
| `GET JAR/report`, `GET JAR/report.svg` | either | An opened jar's curves and extinctions, as data or a picture |
| `POST /classes/:class/experiments` | the teacher | Gives every student a jar: `{name, due, days, liters, speed, choice}` |
| `GET /classes/:class/experiments` | either | The class's `experiments`, oldest first |
| `PATCH EXP` | the teacher | Changes its `{due}` to another time in the future, and counts its `ended_jars` |
| `POST EXP/jars` | the teacher | Gives a jar to a `{student}` who has none in it, until it's due |
| `DELETE EXP` | the teacher | Removes it, with its jars |
| `GET EXP/results`, `GET EXP/results.csv` | the teacher | A ranked row for each student, as data or a spreadsheet |

A new jar needs only `student`. `liters` is 1 to 10, and 2 by default. `speed` is the jar's hours for
each real hour, up to 31,536,000, and by default is 24, or a day an hour. `choice` is the most portions
of each thing, up to 100, and what it leaves out isn't on offer.

A page has up to 50 jars, unless `?limit=` gives another number from 1 to 200. To get the page after it, pass
its `next` as `?from=`. The last page's `next` is null.

`DELETE /me` needs a body with the member's `{password}`, unless they logged in or signed up less than ten
minutes ago. Without it, the answer is 403.

## Experiments
An experiment needs a `name` and a `due` in the future, such as `2027-03-01T12:00:00.000Z`. `days` is 1 to
3,650, and 3,650 by default. If any student has no room for a jar, it's 409, and nothing is made.

A sealed jar's time is up when it has lived `days` days, or at `due`, whichever is first. It then opens by
itself, as if its student had opened it at that moment, even if the server was down. One that isn't
sealed before `due` is `missed`, and can't be used any more.

Those jars are worked out in the background, one at a time, and classes take turns. Until then, a
request that needs the outcome gets 503 `not_ready`. For 500 ten-year jars that lasts about 20 s, and
another class waits about 0.2 s at most. slow/full_backlog.stet checks that, and says how to run it.

The teacher can move `due` earlier or later, even once it has passed. Jars that are still running or being
stocked then go by the new one, and so does giving out jars. A jar whose time was already up stays opened or
missed. The answer is the experiment with `ended_jars`, which is how many of its jars the new `due` didn't reach,
including those that have yet to be worked out. For 500 jars, the change takes about 5 ms.

A student who has a sealed or opened jar in one of the class's experiments can't leave by themselves, and gets
409 `in_experiment`. The teacher can still remove them. Deleting their account still erases their jars, so
that's one way to wipe out a result, and they could then join again under the same name.

Each of the results' `rows` has `student`, `name`, `jar`, `stage`, `stock` and `place`. Once the jar is opened
it also has `rank`, `web_days`, `days_sealed`, `is_web_alive` and `extinctions`, which are null until then. A
student without a jar has the stage `no_jar`. `rank` is one more than the number of higher scores, and rows
go by rank and then by name. `shortages` counts the extinctions that each shortage caused.

A row's `place` is only where the jar stood last. One that spent 99 days on the desk and its last day in the
cupboard has `cupboard`. The `places` in its report say where it stood at each dawn and dusk.

## When it's busy
Ten years in a jar take about 30 ms to work out, and changes are saved one at a time. So visits, moves and
openings wait their turns, class by class, and other requests go ahead of them. If 500 students open their
ten-year jars at once, the last is answered after 18 to 27 s, depending on the machine and its load.
Meanwhile another class waits about 0.2 s at most, and so does a seal or a change of `due` in the busy class.
So one that's sent a second before `due` counts. slow/full_rush.stet checks that, and says how to run it.

A request's time is still when the server gets to it, and these are the limits:
- With more busy classes, a seal or a change of `due` waits about 0.3 s. But a jar that has over a month to
  catch up on, or that lives a month in a minute, waits about 60 ms more for each of those classes.
- A visit, a move or an opening that has waited a minute gets 503 `busy`, and changes nothing. That takes
  about 2,000 ten-year jars at once.
- Three of them can wait for each MiB of `STET_MEMORY`, so a class of 500 needs 256M, and about 2,000 open
  files. Past that, other visits, moves, openings and logins wait too, though a seal or a new `due` doesn't.
- A stalled disk, or a flood of other requests, can still make a request late.

## What happens in a jar
Everything is counted in whole units, and a unit of tissue holds six of carbon and one of nitrogen.
In each hour:
1. Algae grow on light, carbon and nitrogen, and give off oxygen.
2. Grazers and ramshorn snails eat algae. Microbes and trumpet snails eat dead matter.
3. Everything breathes, which returns carbon and nitrogen to the water. Without oxygen, it suffocates.
4. Some of everything dies, and a little dead matter sinks into the sediment for good.
5. Spare oxygen bubbles into the air under the lid, and seeps back only slowly.

So a jar with no microbes clogs with dead matter, one with too many minerals blooms and suffocates, and
even a good one runs down, usually in a year or two. The hours are worked out when someone next visits,
moves or opens the jar, so it lives on while nobody looks, and while the server is down.

## What's proved
The proofs take the store and the other libraries at their word, and assume that memory and time don't run out.

**In any jar:**
- Once it's sealed, its total carbon and nitrogen never change. Nor does its oxygen, counting what's in the
  water, in the air and bound to dissolved carbon.
- Each hour, the food within reach and the water's oxygen are shared out once, and nothing eats or breathes in
  any other way. Each species gets its whole need, or if there's too little a part in proportion to it, rounded
  down, wherever it stands in the list.
- An extinct species stays gone, and none is added. The report gives the hour that it died in, and the shortage
  with the highest recent cost.
- The score is the whole days until the last algae or the last animals died, or else until the opening.
- Working out its hours later gives the same contents and curves as following it live. A visit makes no
  difference to a later visit, move or opening, unless the clock is set back in between.
- A sealed jar can't be restocked or unsealed, and its age never goes back. Until it's opened or its time is
  up, it can always be visited, moved and opened. An opened or missed jar never changes.

**In an experiment,** going by each jar's own copy of `due` and `days`:
- A jar's time is up at `due` or once it has lived its days, and no sooner. No request can then stock, seal,
  move, visit or open it. It lives just the hours up to then, however late they're worked out.
- A new `due` changes nothing else in a jar, can't be before an hour that it has lived, and makes no difference
  once its time is up. One in the future is only refused if the jar is ahead of the clock.
- A rank is one more than the number of higher scores among the rows.

**In what's saved,** by any route or job. The first three points are checked on every save as well:
- Only the teacher changes a class, an experiment or a jar's `due`, and nothing of an experiment but `due` can
  change. Students enroll themselves, and only they or their teacher undo it.
- The teacher gives a jar out empty, and it's sealed with just its stock, within the teacher's choice. Only its
  student stocks, seals, moves or opens it. Once its time is up, it can only be opened where it stands, or missed.
- Only its teacher or its student removes a jar. If it was sealed in an experiment, only its teacher does,
  unless the student's account has been deleted.
- A sealed jar that changes in more than `due` has lived just the hours on the clock, as far as its time allows,
  where it stood. Their points on its curves are saved with it, are never rewritten, and only go once it has.
- No change deletes more than one jar's curves, and no request lives a jar's hours without waiting for a turn.

**In the replies** of src/replies.stet, which are a route's only way to look inside a jar:
- Until a sealed jar is opened, no reply or refusal about it depends on what's inside, except for a visit's
  cloudiness and visible animals. That includes its row in the results.
- While a jar whose time is up waits to be saved as opened or missed, it's never shown as `stocking` or
  `sealed`, except in the answer to a repeated write.
- Anyone but its student and their teacher who asks to see, visit or change a jar gets just what they would if
  there were no such jar.

## What isn't proved
**These are checked on every save,** which is refused if it breaks one. No student has two jars in one
experiment. A jar is given before `due`, and as its experiment says. A new `due` goes to every jar whose time
isn't up, or to none. An experiment's jars go with it, and it goes with its class. The quotas are kept.

**These are only tested:**
- The ecology and the curves agree with a plain model, in src/plain.tests. That includes the sun, the food within
  reach, what a shortage costs and when too few are left. The order of stocking makes no difference.
- The store takes any jar, its report and picture can be made, and the picture is right. The background job
  ends jars, and they then show the right stage.
- The results have the right rows, order, scores and `shortages`. The spreadsheet and `ended_jars` are right.
- Joining needs the class's code. A student can't throw a jar away, and only one that's sealed in an experiment
  stops them from leaving. A removed student's jars and curves go.
- The handlers pass the real caller and time, and add nothing. Lists, the other routes and other jars' replies
  give nothing away.
- A busy class doesn't hold others up for long, and jars whose time is up are ended soon.
- Jars and a new `due` come through crashes, failed disks, racing requests and a clock that's set back.

Nothing covers what timing gives away, and a dead jar does catch up faster than a living one.

## Where things are
| To find | Read |
|-|-|
| An hour in a jar, and the species | src/world.stet and src/species.stet |
| A jar's life, with its stages, its clock, its checks and its specs | src/jar.stet and src/jar/ |
| What's saved, with its rules, the job that ends jars and the removals | src/state.stet and src/state/ |
| The routes | src/accounts.stet, src/catalog.stet, src/classes.stet, src/experiments.stet and src/jars.stet |
| Who may do what, what they're told, and the proofs that it hides enough | src/access.stet, src/replies.stet and src/privacy.stet |
| Who waits, and how a class is ranked | src/turns.stet and src/results.stet |
| The tests of the whole server, in a simulation and for real | src/scenes/ and test/ |

NOTES.md has the rules that must always hold, and the smaller ones. `stet prove` proves the claims, and
`stet test --scripts` runs the tests.
