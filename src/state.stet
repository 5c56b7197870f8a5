// The stored data, and the rules that every change to it has to follow.
import server/private_rows { Private }
import server/saved_state { Tx }
import server/store
import ./jar { Days, Design, Jar, Speed, Terms }
import ./reading { Reading }
import ./stock { Stock }
import ./world { Liters }

const max_classes_per_member = 50  // taught, and as many again taken
const max_students_per_class = 500
const max_jars_per_student = 20  // in one class
const max_experiments_per_class = 50

pub type ClassName = Text
  where not it.is_blank() and it.size <= 200, "must have 1 to 200 bytes, and not be blank"

// Students join a class with its code.
pub data Class { name: ClassName, code: Text }

pub data ClassIndexes { teacher: store.Index<Text>, code: store.Index<Text> }

pub ClassIndexes is store.Indexes<Text, Private<Class>> {
  fn add_keys(edit self, _id: Text, class: Private<Class>) {
    @teacher.add(class.owner)
    @code.add_unique(class.read_for_index(@code).code)
  }
}

pub data Enrollment {}
pub data EnrollmentIndexes { student: store.Index<Text> }

pub EnrollmentIndexes is store.Indexes<(Text, Text), Enrollment> {
  fn add_keys(edit self, key: (Text, Text), _enrollment: Enrollment) { @student.add(key.1) }
}

pub data Experiment {
  name: ClassName,
  due: Moment,
  days: Days,
  liters: Liters,
  speed: Speed,
  choice: Stock,
}

// The design of each of its jars. `id` is the experiment's.
pub fn Experiment.design(self, id: Str) -> Design {
  terms = Terms { experiment: id, due: @due, days: @days }
  Design { liters: @liters, speed: @speed, choice: @choice, terms }
}

pub data JarIndexes {
  student: store.Index<(Text, Text)>,
  experiment: store.Index<(Text, Text, Text)>,  // a class, an experiment and a student
  ending: store.Index<(Text, Moment)>,  // a class, and when the time of one of its jars is up
}

pub JarIndexes is store.Indexes<(Text, Text), Private<Jar>> {
  fn add_keys(edit self, key: (Text, Text), jar: Private<Jar>) {
    @student.add((key.0, jar.owner))
    if jar.read_for_index(@experiment).design.terms is some(terms) {
      @experiment.add_unique((key.0, terms.experiment, jar.owner))
    }

    if jar.read_for_index(@ending).ends_at() is some(end) { @ending.add((key.0, end)) }
  }
}

// When to look for a jar whose time is up. There's one for a class, and not one for each jar, so
// that classes take turns, and one with 500 jars to work out doesn't keep the others waiting.
pub data Alarm { at: Moment }
pub data AlarmIndexes { due: store.Due }

pub AlarmIndexes is store.Indexes<Text, Alarm> {
  fn add_keys(edit self, _class: Text, alarm: Alarm) { @due.add(alarm.at) }
}

pub data Discarded {}
pub data DiscardedIndexes { due: store.Due }

// Each is due at once.
pub DiscardedIndexes is store.Indexes<(Text, Text), Discarded> {
  fn add_keys(edit self, _key: (Text, Text), _row: Discarded) { @due.add(Moment.epoch()) }
}

// Any module can find, count, save and remove a `Private` row, but can only look inside one through
// access.stet.
pub type State {
  // A class is owned by its teacher.
  pub classes: store.Table<Text, Private<Class>, store.InMemory, ClassIndexes> = store.Table(),

  // The key is a class and a student.
  pub students: store.Table<(Text, Text), Enrollment, store.InMemory, EnrollmentIndexes> =
    store.Table(),

  // The key is a class and an id. An experiment is owned by its teacher.
  pub experiments: store.Table<(Text, Text), Private<Experiment>> = store.Table(),

  // The key is a class and an id. A jar is owned by its student.
  pub jars: store.Table<(Text, Text), Private<Jar>, store.InMemory, JarIndexes> = store.Table(),

  // A row has the readings from one catching up. The key is the jar's, and then the first reading's
  // hour. It's owned by the jar's student.
  pub readings: store.Table<(Text, Text, Int), Private<List<Reading>>, store.OnDisk> =
    store.Table(),

  // The key is a class. An alarm may be early, if its jar has been opened or removed since.
  pub alarms: store.Table<Text, Alarm, store.InMemory, AlarmIndexes> = store.Table(),

  // The keys of jars that are gone, but whose readings have yet to be cleared.
  pub discarded: store.Table<(Text, Text), Discarded, store.InMemory, DiscardedIndexes> =
    store.Table(),
}

pub State is store.Tables

pub const database = saved_state.Database<State>.new()

pub fn State.teaches(self, member: Str, class: Str) -> Bool {
  claim result == (@classes.get(class) is some(row) and row.owner == member)

  @classes.get(class)?.owner == member
}

pub fn State.classes_taught_by(self, teacher: Str) -> List<Text> {
  @classes.all_with_key(it => it.teacher, teacher).keys()
}

pub fn State.classes_taken_by(self, student: Str) -> List<Text> {
  @students.all_with_key(it => it.student, student).keys().map(((class, _)) => class)
}

// Gives every student in the class a jar for it, and returns its id.
pub fn State.set_experiment(edit self, edit tx: Tx, class: Str, experiment: Experiment) -> Text {
  id = tx.new_id()
  design = experiment.design(id)
  for (_, student) in @students.all().under(class).keys() {
    invariant every key: (Text, Text) {
      identical(@jars.row(key), (old @jars).row(key))
        or ((old @jars).row(key) is none
          and key.0 == class
          and @jars.row(key) is some(row)
          and @students.row((class, row.owner)) is not none
          and identical(row, Private(row.owner, Jar(design))))
    }

    @give_jar(class, tx.new_id(), student, design)
  }

  @experiments.insert((class, id), Private(tx.user_id, experiment))
  id
}

// Returns the id of a student's jar in an experiment.
pub fn State.jar_for(self, class: Str, experiment: Str, student: Str) -> Text? {
  ((_, id), _) = try @jars.find(it => it.experiment, (class, experiment, student))
  id
}

pub fn State.give_jar(edit self, class: Str, id: Str, student: Str, design: Design) {
  jar = Jar(design)
  @jars.insert((class, id), Private(student, jar))
  @set_alarm_for(class, jar)
}

// Saves a jar along with the readings that it has just taken.
pub fn State.save_jar(
  edit self,
  class: Str,
  id: Str,
  student: Str,
  jar: Jar,
  take log: List<Reading>,
) {
  @jars.put((class, id), Private(student, jar))
  @set_alarm_for(class, jar)
  first_hour = log.first()?.hour else return
  @readings.insert((class, id, first_hour), Private(student, log))
}

fn State.set_alarm_for(edit self, class: Str, jar: Jar) {
  at = jar.ends_at() else return
  if @alarms.get(class) is some(alarm) and alarm.at <= at { return }
  @alarms.put(class, Alarm { at })
}

// Ends one of a class's jars whose time is up, if it has any, and sets its alarm for the next. Ten
// years take about 30 ms, and other changes wait for that, so this does only one.
pub fn State.answer_alarm(edit self, edit tx: Tx, class: Str) {
  if @next_to_end(class) is some((id, row)) {
    var jar = jar_in(row), log = List<Reading>()
    if jar.is_overdue(tx.now) {
      jar.end(tx.now, edit log)
      @save_jar(class, id, row.owner, jar, log)
    }
  }

  alarm = @alarms.get(class) else panic("an alarm that's due is there")
  (_, next) = @next_to_end(class) else return @alarms.remove(class)
  end = jar_in(next).ends_at() else panic("only jars that have yet to end are in the index")
  @alarms.put(class, Alarm { at: max(end, alarm.at + 1ms) })
}

fn State.next_to_end(self, class: Str) -> (Text, Private<Jar>)? {
  (_, id) = try @jars.all_by(it => it.ending).under(class).limit(1).keys().first()
  (id, try @jars.get((class, id)))
}

pub fn State.remove_jar(edit self, class: Str, id: Str) {
  @jars.remove((class, id))
  _ = @readings.remove_range(:under((class, id)))
}

// Their jars go with them. The readings could be too many for one change, so they follow later.
pub fn State.remove_student(edit self, class: Str, student: Str) {
  for (_, id) in @jars.all_with_key(it => it.student, (class, student)).keys() {
    invariant every key: (Text, Text) {
      if (old @jars).row(key) is some(jar) and @jars.row(key) is none {
        key.0 == class and jar.owner == student
      }
    }

    invariant every key: (Text, Text) {
      @jars.row(key) is none or identical(@jars.row(key), (old @jars).row(key))
    }

    @discard_jar(class, id)
  }

  @students.remove((class, student))
}

// Its jars go with it, and their readings follow later.
pub fn State.remove_experiment(edit self, class: Str, experiment: Str) {
  for key in @jars.all_by(it => it.experiment).under((class, experiment)).keys() {
    @discard_jar(class, key.1)
  }

  @experiments.remove((class, experiment))
}

fn State.discard_jar(edit self, class: Str, id: Str) {
  @jars.remove((class, id))
  @discarded.put((class, id), Discarded {})
}

// Its students have to have gone first, along with their jars.
pub fn State.remove_class(edit self, class: Str) {
  @classes.remove(class)
  _ = @experiments.remove_range(:under(class))
  @alarms.remove(class)
}

pub fn State.clear_discarded(edit self, edit _tx: Tx, key: (Text, Text)) {
  if @jars.has(key) { panic("a jar's id is never used again") }
  _ = @readings.remove_range(:under(key))
  @discarded.remove(key)
}

// Deletes one part of a removed member's data, and returns whether to call it again. The library
// calls it as that member.
pub fn State.remove_member(edit self, edit tx: Tx, _member_id: Str) -> Bool {
  // A new table won't compile until it's listed here.
  State { classes: _, students: _, experiments: _, jars: _, readings: _, alarms: _, discarded: _ } =
    self

  if not is_for_deleted_account(tx) { panic("only a deleted account's data is removed") }
  if @classes_taken_by(tx.user_id).first() is some(class) {
    @remove_part_of(class, tx.user_id)
    return true
  }

  class = @classes_taught_by(tx.user_id).first() else return false
  match @students.all().under(class).limit(1).keys().first() {
    some((_, student)) => @remove_part_of(class, student)
    none => @remove_class(class)
  }

  true
}

// Removes one of a student's jars, or the student once they have none.
fn State.remove_part_of(edit self, class: Str, student: Str) {
  match @jars.all_with_key(it => it.student, (class, student)).keys().first() {
    some((_, id)) => @remove_jar(class, id)
    none => @remove_student(class, student)
  }
}

fn is_for_deleted_account(tx: Tx) -> Bool {
  tx.caller_id == "" and tx.members.get(tx.user_id) is none
}

// The rules and the alarms read every student's jars. This is private, so that nothing else can.
fn jar_in(row: Private<Jar>) -> Jar { row.read(private_rows.read_as(row.owner)) else never }

fn experiment_in(row: Private<Experiment>) -> Experiment { inside(row) else never }

// If a sealed jar has changed in more than its `due`, it has lived out its hours up to `now` in the
// place where it stood, and the readings from those hours have been saved with it.
spec fn has_lived_on(before: State, after: State, class: Text, id: Text, now: Moment) -> Bool {
  old_row = before.jars.row((class, id)) else return true
  new_row = after.jars.row((class, id)) else return true
  if identical(new_row, old_row) { return true }
  earlier = inside(old_row) else return true
  later = inside(new_row) else return true
  if earlier.sealed_at() is none or later == earlier { return true }
  if earlier.may_change_due_to(later, now) { return true }

  (expected, due) = earlier.as_of(now) else return true
  later.holds_the_same_as(expected)
    and if due.size > 0 {
      after.readings.row((class, id, due[0].hour)) is some(row)
        and if inside(row) is some(saved) { identical(saved, due) }
    }
}

// The jar is still there and its student's, and all that may have happened to it is a new `due`.
pub spec fn has_at_most_new_due(
  before: State,
  after: State,
  key: (Text, Text),
  now: Moment,
) -> Bool {
  old_row = before.jars.row(key) else return false
  new_row = after.jars.row(key) else return false
  if new_row.owner != old_row.owner { return false }
  earlier = inside(old_row) else return true
  later = inside(new_row) else return true
  later == earlier or earlier.may_change_due_to(later, now)
}

spec fn loses_readings(before: State, after: State, jar: (Text, Text)) -> Bool {
  any hour: Int {
    before.readings.row((jar.0, jar.1, hour)) is not none
      and after.readings.row((jar.0, jar.1, hour)) is none
  }
}

// To a proof, this is none only if memory runs out.
fn inside<T>(row: Private<T>) -> read T? { row.read(private_rows.read_as(row.owner)) }

pub State is saved_state.Stored {
  keeps_members = true

  // This runs after every change, whichever route made it. If a rule is broken, nothing is saved.
  fn rules(before: State, after: State, edit tx: Tx) {
    // A new table won't compile until it's listed here.
    State { classes, students, experiments, jars, readings, alarms, discarded: _ } = after
    user = tx.user_id

    only_own_classes = classes.all_old_rows(before.classes, class => class.owner == user)
      and classes.all_new_values(before.classes, class => class.owner, owner => owner == user)
    kept_only_own_classes = tx.keeps_rule("only its teacher can change a class", only_own_classes)
    proved require kept_only_own_classes

    only_own_enrollment = students.all_changes(before.students, ((class, student), _, new) => {
      student == user or (new is none and before.teaches(user, class))
    })

    kept_only_own_enrollment = tx.keeps_rule(
      "students enroll themselves, and only they or their teacher can undo it",
      only_own_enrollment,
    )
    proved require kept_only_own_enrollment

    only_own_experiments = experiments.all_changes(before.experiments, ((class, _), was, now) => {
      if not before.teaches(user, class) { return false }
      earlier = experiment_in(was else return true)
      later = experiment_in(now else return true)
      later == Experiment { ..earlier, due: later.due }
    })

    kept_only_own_experiments = tx.keeps_rule(
      "only the teacher sets, changes or removes an experiment, and only its `due` changes",
      only_own_experiments,
    )
    proved require kept_only_own_experiments

    only_own_jars = jars.all_changes(before.jars, ((class, _), was, now) => {
      is_teacher = before.teaches(user, class)
      match (was, now) {
        (none, some(jar)) => {
          is_empty = jar_in(jar) == Jar(jar_in(jar).design)
          is_teacher and students.has((class, jar.owner)) and is_empty
        }
        (some(jar), none) => is_teacher or jar.owner == user
        (some(earlier), some(later)) => {
          // The teacher's visits move its clock on, and a new `due` is all else that they give it.
          is_visit = jar_in(earlier).is_arranged_like(jar_in(later))

          // Once its time is up, the next rule only lets it be ended, so it doesn't matter who by.
          is_ending = jar_in(earlier).is_overdue(tx.now)
          earlier.owner == later.owner
            and (is_teacher or jar_in(earlier).design == jar_in(later).design)
            and (later.owner == user or (is_teacher and is_visit) or is_ending)
        }
        (none, none) => true
      }
    })

    kept_only_own_jars = tx.keeps_rule(
      "a jar is given empty by the teacher, and looked after by its student",
      only_own_jars,
    )
    proved require kept_only_own_jars

    keeps_entries = jars.all_changes(before.jars, ((class, _), was, now) => {
      row = was else return true
      now is not none
        or not jar_in(row).is_entered()
        or before.teaches(user, class)
        or (row.owner == user and is_for_deleted_account(tx))
    })

    kept_entries = tx.keeps_rule(
      "only the teacher takes away a jar that was sealed in an experiment, unless its account goes",
      keeps_entries,
    )
    proved require kept_entries

    stays_sealed = jars.all_changes(before.jars, (_, was, now) => {
      (earlier, later) = (jar_in(was else return true), jar_in(now else return true))
      earlier.may_become(later, tx.now) or earlier.may_change_due_to(later, tx.now)
    })

    kept_stays_sealed = tx.keeps_rule(
      "a sealed jar only moves on with the clock, and keeps all that's in it",
      stays_sealed,
    )
    proved require kept_stays_sealed

    follows_jar = readings.all_changes(before.readings, ((class, id, _), was, now) => {
      jar = jars.get((class, id))
      match now {
        some(row) => was is none and jar?.owner == row.owner and jar != before.jars.get((class, id))
        none => jar is none
      }
    })

    kept_follows_jar = tx.keeps_rule(
      "readings are added as their jar lives, and kept until it's removed",
      follows_jar,
    )
    proved require kept_follows_jar

    // Checking this would mean living every hour twice, so it's only proved.
    if not tx.skips_proof {
      proved require every class: Text {
        every id: Text { has_lived_on(before, after, class, id, tx.now) }
      }
    }

    // A jar may have 7,301 rows of readings, so more than one jar's are too many for a change.
    if not tx.skips_proof {
      proved require every one: (Text, Text) {
        every other: (Text, Text) {
          if loses_readings(before, after, one) and loses_readings(before, after, other) {
            one == other
          }
        }
      }
    }

    tx.guard_rule(
      "a jar gets its design from its experiment, before that's due",
      jars.all_changes(before.jars, ((class, _), was, now) => {
        design = jar_in(now else return true).design
        if was is some(earlier) and jar_in(earlier).design == design { return true }
        terms = design.terms else return true
        row = experiments.get((class, terms.experiment)) else return false
        tx.now < terms.due and inside(row)?.design(terms.experiment) == design
      }),
    )

    tx.guard_rule(
      "a new `due` goes to every jar in the experiment whose time isn't up",
      experiments.all_changes(before.experiments, (key, _, now) => {
        due = experiment_in(now else return true).due
        jars.all_by(it => it.experiment).under(key).values().all(row => {
          jar = jar_in(row)
          jar.is_over(tx.now) or jar.design.terms?.due == due
        })
      }),
    )

    tx.guard_rule(
      "a jar that has yet to end is saved with an alarm that's no later",
      jars.all_changes(before.jars, ((class, _), _, now) => {
        end = jar_in(now else return true).ends_at() else return true
        alarms.get(class) is some(alarm) and alarm.at <= end
      }),
    )

    tx.guard_rule(
      "an experiment's jars go with it",
      experiments.all_changes(before.experiments, (key, _, now) => {
        now is not none or jars.all_by(it => it.experiment).under(key).count() == 0
      }),
    )

    tx.guard_rule(
      "a class's experiments go with it",
      classes.all_changes(before.classes, (class, _, now) => {
        now is not none or experiments.count_under(class) == 0
      }),
    )

    tx.guard_rule(
      "a class has a limited number of experiments",
      experiments.all_changes(before.experiments, ((class, _), _, _) => {
        experiments.count_under(class) <= max_experiments_per_class
      }),
      message: "The class has too many experiments.",
    )

    tx.guard_rule(
      "a student has a limited number of jars",
      jars.all_changes(before.jars, ((class, _), _, now) => {
        jar = now else return true
        jars.count_by(it => it.student, (class, jar.owner)) <= max_jars_per_student
      }),
      message: "That student has too many jars.",
    )

    tx.guard_rule(
      "a member has a limited number of classes",
      classes.count_by(it => it.teacher, user) <= max_classes_per_member
        and students.count_by(it => it.student, user) <= max_classes_per_member,
      message: "You have too many classes.",
    )

    tx.guard_rule(
      "a class has a limited number of students",
      students.all_changes(before.students, ((class, _), _, _) => {
        students.count_under(class) <= max_students_per_class
      }),
      message: "The class is full.",
    )
  }
}
