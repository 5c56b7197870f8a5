// The stored data: its tables, and how jars and experiments are saved in them. The parts have the
// rules that every change has to follow, the job that ends jars, and every kind of removal.
part state/rules, state/jar_rules, state/quotas, state/alarms, state/removal

import server/private_rows { Private }
import server/saved_state { Tx }
import server/store
import ./jar { Days, Design, Jar, Speed, Terms }
import ./reading { Reading }
import ./stock { Stock }
import ./world { Liters }

// The name of a class or an experiment.
pub type Title = Text
  where not it.is_blank() and it.size <= 200, "must have 1 to 200 bytes, and not be blank"

// Students join a class with its code.
pub data Class { name: Title, code: Text }

pub data ClassIndexes { teacher: store.Index<Text>, code: store.Index<Text> }

pub ClassIndexes is store.Indexes<Text, Private<Class>> {
  fn add_keys(edit self, _id: Text, class: Private<Class>) {
    @teacher.add(class.owner)
    @code.add_unique(class.read_for_index(@code).code)
  }
}

pub data Enrollment {}
pub data EnrollmentIndexes { student: store.Index<Text> }

pub EnrollmentIndexes is store.Indexes<(Text, Text), Enrollment> {
  fn add_keys(edit self, key: (Text, Text), _enrollment: Enrollment) { @student.add(key.1) }
}

pub data Experiment {
  name: Title,
  due: Moment,
  days: Days,
  liters: Liters,
  speed: Speed,
  choice: Stock,
}

// The design of each of its jars. `id` is the experiment's.
pub fn Experiment.design(self, id: Str) -> Design {
  terms = Terms { experiment: id, due: @due, days: @days }
  Design { liters: @liters, speed: @speed, choice: @choice, terms }
}

pub data JarIndexes {
  student: store.Index<(Text, Text)>,
  experiment: store.Index<(Text, Text, Text)>,  // a class, an experiment and a student
  ending: store.Index<(Text, Moment)>,  // a class, and when the time of one of its jars is up
}

pub JarIndexes is store.Indexes<(Text, Text), Private<Jar>> {
  fn add_keys(edit self, key: (Text, Text), jar: Private<Jar>) {
    @student.add((key.0, jar.owner))
    if jar.read_for_index(@experiment).design.terms is some(terms) {
      @experiment.add_unique((key.0, terms.experiment, jar.owner))
    }

    if jar.read_for_index(@ending).ends_at() is some(end) { @ending.add((key.0, end)) }
  }
}

// When to look for a jar whose time is up. There's one for a class, and not one for each jar, so
// that classes take turns, and one with 500 jars to work out doesn't keep the others waiting.
pub data Alarm { at: Moment }
pub data AlarmIndexes { due: store.Due }

pub AlarmIndexes is store.Indexes<Text, Alarm> {
  fn add_keys(edit self, _class: Text, alarm: Alarm) { @due.add(alarm.at) }
}

pub data Discarded {}
pub data DiscardedIndexes { due: store.Due }

// Each is due at once.
pub DiscardedIndexes is store.Indexes<(Text, Text), Discarded> {
  fn add_keys(edit self, _key: (Text, Text), _row: Discarded) { @due.add(Moment.epoch()) }
}

// Any module can find, count, save and remove a `Private` row, but can only look inside one through
// access.stet.
pub type State {
  // A class is owned by its teacher.
  pub classes: store.Table<Text, Private<Class>, store.InMemory, ClassIndexes> = store.Table(),

  // The key is a class and a student.
  pub students: store.Table<(Text, Text), Enrollment, store.InMemory, EnrollmentIndexes> =
    store.Table(),

  // The key is a class and an id. An experiment is owned by its teacher.
  pub experiments: store.Table<(Text, Text), Private<Experiment>> = store.Table(),

  // The key is a class and an id. A jar is owned by its student.
  pub jars: store.Table<(Text, Text), Private<Jar>, store.InMemory, JarIndexes> = store.Table(),

  // A row has the readings from one catching up. The key is the jar's, and then the first reading's
  // hour. It's owned by the jar's student.
  pub readings: store.Table<(Text, Text, Int), Private<List<Reading>>, store.OnDisk> =
    store.Table(),

  // The key is a class. An alarm may be early, if its jar has been opened or removed since.
  pub alarms: store.Table<Text, Alarm, store.InMemory, AlarmIndexes> = store.Table(),

  // The keys of jars that are gone, but whose readings have yet to be cleared.
  pub discarded: store.Table<(Text, Text), Discarded, store.InMemory, DiscardedIndexes> =
    store.Table(),
}

pub State is store.Tables

pub const database = saved_state.Database<State>.new()

pub fn State.teaches(self, member: Str, class: Str) -> Bool {
  claim result == (@classes.get(class) is some(row) and row.owner == member)

  @classes.get(class)?.owner == member
}

pub fn State.classes_taught_by(self, teacher: Str) -> List<Text> {
  @classes.all_with_key(it => it.teacher, teacher).keys()
}

pub fn State.classes_taken_by(self, student: Str) -> List<Text> {
  @students.all_with_key(it => it.student, student).keys().map(((class, _)) => class)
}

// Gives every student in the class a jar for it, and returns its id.
pub fn State.set_experiment(edit self, edit tx: Tx, class: Str, experiment: Experiment) -> Text {
  id = tx.new_id()
  design = experiment.design(id)
  for (_, student) in @students.all().under(class).keys() {
    invariant every key: (Text, Text) {
      identical(@jars.row(key), (old @jars).row(key))
        or ((old @jars).row(key) is none
          and key.0 == class
          and @jars.row(key) is some(row)
          and @students.row((class, row.owner)) is not none
          and identical(row, Private(row.owner, Jar(design))))
    }

    @give_jar(class, tx.new_id(), student, design)
  }

  @experiments.insert((class, id), Private(tx.user_id, experiment))
  id
}

// Returns the id of a student's jar in an experiment.
pub fn State.jar_for(self, class: Str, experiment: Str, student: Str) -> Text? {
  ((_, id), _) = try @jars.find(it => it.experiment, (class, experiment, student))
  id
}

pub fn State.give_jar(edit self, class: Str, id: Str, student: Str, design: Design) {
  jar = Jar(design)
  @jars.insert((class, id), Private(student, jar))
  @set_alarm_for(class, jar)
}

// Saves a jar along with the readings that it has just taken.
pub fn State.save_jar(
  edit self,
  class: Str,
  id: Str,
  student: Str,
  jar: Jar,
  take log: List<Reading>,
) {
  @jars.put((class, id), Private(student, jar))
  @set_alarm_for(class, jar)
  first_hour = log.first()?.hour else return
  @readings.insert((class, id, first_hour), Private(student, log))
}

// The rules and the alarms read every student's jars. This is private, so that nothing else can.
fn jar_in(row: Private<Jar>) -> Jar { row.read(private_rows.read_as(row.owner)) else never }

fn experiment_in(row: Private<Experiment>) -> Experiment { inside(row) else never }

// To a proof, this is none only if memory runs out.
fn inside<T>(row: Private<T>) -> read T? { row.read(private_rows.read_as(row.owner)) }
