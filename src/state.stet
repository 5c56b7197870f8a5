// The stored data, and the rules that every change to it has to follow.
part state/rules, state/jar_rules, state/quotas

import server/private_rows { Private }
import server/saved_state { Tx }
import server/store
import ./jar { Days, Design, Jar, Speed, Terms }
import ./reading { Reading }
import ./stock { Stock }
import ./world { Liters }

pub type ClassName = Text
  where not it.is_blank() and it.size <= 200, "must have 1 to 200 bytes, and not be blank"

// Students join a class with its code.
pub data Class { name: ClassName, code: Text }

pub data ClassIndexes { teacher: store.Index<Text>, code: store.Index<Text> }

pub ClassIndexes is store.Indexes<Text, Private<Class>> {
  fn add_keys(edit self, _id: Text, class: Private<Class>) {
    @teacher.add(class.owner)
    @code.add_unique(class.read_for_index(@code).code)
  }
}

pub data Enrollment {}
pub data EnrollmentIndexes { student: store.Index<Text> }

pub EnrollmentIndexes is store.Indexes<(Text, Text), Enrollment> {
  fn add_keys(edit self, key: (Text, Text), _enrollment: Enrollment) { @student.add(key.1) }
}

pub data Experiment {
  name: ClassName,
  due: Moment,
  days: Days,
  liters: Liters,
  speed: Speed,
  choice: Stock,
}

// The design of each of its jars. `id` is the experiment's.
pub fn Experiment.design(self, id: Str) -> Design {
  terms = Terms { experiment: id, due: @due, days: @days }
  Design { liters: @liters, speed: @speed, choice: @choice, terms }
}

pub data JarIndexes {
  student: store.Index<(Text, Text)>,
  experiment: store.Index<(Text, Text, Text)>,  // a class, an experiment and a student
  ending: store.Index<(Text, Moment)>,  // a class, and when the time of one of its jars is up
}

pub JarIndexes is store.Indexes<(Text, Text), Private<Jar>> {
  fn add_keys(edit self, key: (Text, Text), jar: Private<Jar>) {
    @student.add((key.0, jar.owner))
    if jar.read_for_index(@experiment).design.terms is some(terms) {
      @experiment.add_unique((key.0, terms.experiment, jar.owner))
    }

    if jar.read_for_index(@ending).ends_at() is some(end) { @ending.add((key.0, end)) }
  }
}

// When to look for a jar whose time is up. There's one for a class, and not one for each jar, so
// that classes take turns, and one with 500 jars to work out doesn't keep the others waiting.
pub data Alarm { at: Moment }
pub data AlarmIndexes { due: store.Due }

pub AlarmIndexes is store.Indexes<Text, Alarm> {
  fn add_keys(edit self, _class: Text, alarm: Alarm) { @due.add(alarm.at) }
}

pub data Discarded {}
pub data DiscardedIndexes { due: store.Due }

// Each is due at once.
pub DiscardedIndexes is store.Indexes<(Text, Text), Discarded> {
  fn add_keys(edit self, _key: (Text, Text), _row: Discarded) { @due.add(Moment.epoch()) }
}

// Any module can find, count, save and remove a `Private` row, but can only look inside one through
// access.stet.
pub type State {
  // A class is owned by its teacher.
  pub classes: store.Table<Text, Private<Class>, store.InMemory, ClassIndexes> = store.Table(),

  // The key is a class and a student.
  pub students: store.Table<(Text, Text), Enrollment, store.InMemory, EnrollmentIndexes> =
    store.Table(),

  // The key is a class and an id. An experiment is owned by its teacher.
  pub experiments: store.Table<(Text, Text), Private<Experiment>> = store.Table(),

  // The key is a class and an id. A jar is owned by its student.
  pub jars: store.Table<(Text, Text), Private<Jar>, store.InMemory, JarIndexes> = store.Table(),

  // A row has the readings from one catching up. The key is the jar's, and then the first reading's
  // hour. It's owned by the jar's student.
  pub readings: store.Table<(Text, Text, Int), Private<List<Reading>>, store.OnDisk> =
    store.Table(),

  // The key is a class. An alarm may be early, if its jar has been opened or removed since.
  pub alarms: store.Table<Text, Alarm, store.InMemory, AlarmIndexes> = store.Table(),

  // The keys of jars that are gone, but whose readings have yet to be cleared.
  pub discarded: store.Table<(Text, Text), Discarded, store.InMemory, DiscardedIndexes> =
    store.Table(),
}

pub State is store.Tables

pub const database = saved_state.Database<State>.new()

pub fn State.teaches(self, member: Str, class: Str) -> Bool {
  claim result == (@classes.get(class) is some(row) and row.owner == member)

  @classes.get(class)?.owner == member
}

pub fn State.classes_taught_by(self, teacher: Str) -> List<Text> {
  @classes.all_with_key(it => it.teacher, teacher).keys()
}

pub fn State.classes_taken_by(self, student: Str) -> List<Text> {
  @students.all_with_key(it => it.student, student).keys().map(((class, _)) => class)
}

// Gives every student in the class a jar for it, and returns its id.
pub fn State.set_experiment(edit self, edit tx: Tx, class: Str, experiment: Experiment) -> Text {
  id = tx.new_id()
  design = experiment.design(id)
  for (_, student) in @students.all().under(class).keys() {
    invariant every key: (Text, Text) {
      identical(@jars.row(key), (old @jars).row(key))
        or ((old @jars).row(key) is none
          and key.0 == class
          and @jars.row(key) is some(row)
          and @students.row((class, row.owner)) is not none
          and identical(row, Private(row.owner, Jar(design))))
    }

    @give_jar(class, tx.new_id(), student, design)
  }

  @experiments.insert((class, id), Private(tx.user_id, experiment))
  id
}

// Returns the id of a student's jar in an experiment.
pub fn State.jar_for(self, class: Str, experiment: Str, student: Str) -> Text? {
  ((_, id), _) = try @jars.find(it => it.experiment, (class, experiment, student))
  id
}

pub fn State.give_jar(edit self, class: Str, id: Str, student: Str, design: Design) {
  jar = Jar(design)
  @jars.insert((class, id), Private(student, jar))
  @set_alarm_for(class, jar)
}

// Saves a jar along with the readings that it has just taken.
pub fn State.save_jar(
  edit self,
  class: Str,
  id: Str,
  student: Str,
  jar: Jar,
  take log: List<Reading>,
) {
  @jars.put((class, id), Private(student, jar))
  @set_alarm_for(class, jar)
  first_hour = log.first()?.hour else return
  @readings.insert((class, id, first_hour), Private(student, log))
}

fn State.set_alarm_for(edit self, class: Str, jar: Jar) {
  at = jar.ends_at() else return
  if @alarms.get(class) is some(alarm) and alarm.at <= at { return }
  @alarms.put(class, Alarm { at })
}

// Ends one of a class's jars whose time is up, if it has any, and sets its alarm for the next. Ten
// years take about 30 ms, and other changes wait for that, so this does only one.
pub fn State.answer_alarm(edit self, edit tx: Tx, class: Str) {
  if @next_to_end(class) is some((id, row)) {
    var jar = jar_in(row), log = List<Reading>()
    if jar.is_overdue(tx.now) {
      jar.end(tx.now, edit log)
      @save_jar(class, id, row.owner, jar, log)
    }
  }

  alarm = @alarms.get(class) else panic("an alarm that's due is there")
  (_, next) = @next_to_end(class) else return @alarms.remove(class)
  end = jar_in(next).ends_at() else panic("only jars that have yet to end are in the index")
  @alarms.put(class, Alarm { at: max(end, alarm.at + 1ms) })
}

fn State.next_to_end(self, class: Str) -> (Text, Private<Jar>)? {
  (_, id) = try @jars.all_by(it => it.ending).under(class).limit(1).keys().first()
  (id, try @jars.get((class, id)))
}

pub fn State.remove_jar(edit self, class: Str, id: Str) {
  @jars.remove((class, id))
  _ = @readings.remove_range(:under((class, id)))
}

// Their jars go with them. The readings could be too many for one change, so they follow later.
pub fn State.remove_student(edit self, class: Str, student: Str) {
  for (_, id) in @jars.all_with_key(it => it.student, (class, student)).keys() {
    invariant every key: (Text, Text) {
      if (old @jars).row(key) is some(jar) and @jars.row(key) is none {
        key.0 == class and jar.owner == student
      }
    }

    invariant every key: (Text, Text) {
      @jars.row(key) is none or identical(@jars.row(key), (old @jars).row(key))
    }

    @discard_jar(class, id)
  }

  @students.remove((class, student))
}

// Its jars go with it, and their readings follow later.
pub fn State.remove_experiment(edit self, class: Str, experiment: Str) {
  for key in @jars.all_by(it => it.experiment).under((class, experiment)).keys() {
    @discard_jar(class, key.1)
  }

  @experiments.remove((class, experiment))
}

fn State.discard_jar(edit self, class: Str, id: Str) {
  @jars.remove((class, id))
  @discarded.put((class, id), Discarded {})
}

// Its students have to have gone first, along with their jars.
pub fn State.remove_class(edit self, class: Str) {
  @classes.remove(class)
  _ = @experiments.remove_range(:under(class))
  @alarms.remove(class)
}

pub fn State.clear_discarded(edit self, edit _tx: Tx, key: (Text, Text)) {
  if @jars.has(key) { panic("a jar's id is never used again") }
  _ = @readings.remove_range(:under(key))
  @discarded.remove(key)
}

// Deletes one part of a removed member's data, and returns whether to call it again. The library
// calls it as that member.
pub fn State.remove_member(edit self, edit tx: Tx, _member_id: Str) -> Bool {
  // A new table won't compile until it's listed here.
  State { classes: _, students: _, experiments: _, jars: _, readings: _, alarms: _, discarded: _ } =
    self

  if not is_for_deleted_account(tx) { panic("only a deleted account's data is removed") }
  if @classes_taken_by(tx.user_id).first() is some(class) {
    @remove_part_of(class, tx.user_id)
    return true
  }

  class = @classes_taught_by(tx.user_id).first() else return false
  match @students.all().under(class).limit(1).keys().first() {
    some((_, student)) => @remove_part_of(class, student)
    none => @remove_class(class)
  }

  true
}

// Removes one of a student's jars, or the student once they have none.
fn State.remove_part_of(edit self, class: Str, student: Str) {
  match @jars.all_with_key(it => it.student, (class, student)).keys().first() {
    some((_, id)) => @remove_jar(class, id)
    none => @remove_student(class, student)
  }
}

fn is_for_deleted_account(tx: Tx) -> Bool {
  tx.caller_id == "" and tx.members.get(tx.user_id) is none
}

// The rules and the alarms read every student's jars. This is private, so that nothing else can.
fn jar_in(row: Private<Jar>) -> Jar { row.read(private_rows.read_as(row.owner)) else never }

fn experiment_in(row: Private<Experiment>) -> Experiment { inside(row) else never }

// To a proof, this is none only if memory runs out.
fn inside<T>(row: Private<T>) -> read T? { row.read(private_rows.read_as(row.owner)) }
