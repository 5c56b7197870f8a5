// The rules that every change has to follow, whichever route or job makes it. If one is broken,
// nothing is saved. Those in `State.rules` itself are proved, and those that are given to
// `guard_rule` are only checked. What may happen to a jar is in jar_rules.stet.
//
// The test of a proved rule is `inline`, or the proofs for changes that remove many rows aren't
// found.
part of state

pub State is saved_state.Stored {
  keeps_members = true

  fn rules(before: State, after: State, edit tx: Tx) {
    // A new table won't compile until it's listed here.
    State {
      classes: _,
      students: _,
      experiments: _,
      jars: _,
      readings: _,
      alarms: _,
      discarded: _,
    } = after

    (user, now) = (tx.user_id, tx.now)
    kept_classes = tx.keeps_rule(
      "only its teacher can change a class",
      only_teacher_changes_class(before, after, user),
    )
    proved require kept_classes

    kept_enrollments = tx.keeps_rule(
      "students enroll themselves, and only they or their teacher can undo it",
      students_enroll_themselves(before, after, user),
    )
    proved require kept_enrollments

    kept_experiments = tx.keeps_rule(
      "only the teacher sets, changes or removes an experiment, and only its `due` changes",
      only_teacher_changes_experiment(before, after, user),
    )
    proved require kept_experiments

    kept_people = tx.keeps_rule(
      "a jar is given empty by the teacher, and looked after by its student",
      jars_are_changed_by_their_people(before, after, user, now),
    )
    proved require kept_people

    kept_entries = tx.keeps_rule(
      "only the teacher takes away a jar that was sealed in an experiment, unless its account goes",
      entered_jars_stay(before, after, tx),
    )
    proved require kept_entries

    kept_lives = tx.keeps_rule(
      "a sealed jar only moves on with the clock, and keeps all that's in it",
      jars_follow_their_life(before, after, now),
    )
    proved require kept_lives

    kept_readings = tx.keeps_rule(
      "readings are added as their jar lives, and kept until it's removed",
      readings_follow_their_jar(before, after),
    )
    proved require kept_readings

    // Checking this would mean living every hour twice, so it's only proved.
    if not tx.skips_proof {
      proved require every class: Text {
        every id: Text { has_lived_on(before, after, class, id, now) }
      }
    }

    // A jar may have 7,301 rows of readings, so more than one jar's are too many for a change.
    if not tx.skips_proof {
      proved require every one: (Text, Text) {
        every other: (Text, Text) {
          if loses_readings(before, after, one) and loses_readings(before, after, other) {
            one == other
          }
        }
      }
    }

    guard_experiments(before, after, edit tx)
    guard_quotas(before, after, edit tx)
  }
}

fn guard_experiments(before: State, after: State, edit tx: Tx) {
  tx.guard_rule(
    "a jar gets its design from its experiment, before that's due",
    jars_get_their_experiments_design(before, after, tx.now),
  )

  tx.guard_rule(
    "a new `due` goes to every jar in the experiment whose time isn't up",
    new_due_reaches_every_jar(before, after, tx.now),
  )

  tx.guard_rule(
    "a jar that has yet to end is saved with an alarm that's no later",
    jars_have_alarms(before, after),
  )

  tx.guard_rule("an experiment's jars go with it", jars_go_with_experiment(before, after))
  tx.guard_rule("a class's experiments go with it", experiments_go_with_class(before, after))
}

inline fn only_teacher_changes_class(before: State, after: State, user: Str) -> Bool {
  after.classes.all_old_rows(before.classes, class => class.owner == user)
    and after.classes.all_new_values(before.classes, class => class.owner, owner => owner == user)
}

inline fn students_enroll_themselves(before: State, after: State, user: Str) -> Bool {
  after.students.all_changes(before.students, ((class, student), _, new_row) => {
    student == user or (new_row is none and before.teaches(user, class))
  })
}

inline fn only_teacher_changes_experiment(before: State, after: State, user: Str) -> Bool {
  after.experiments.all_changes(before.experiments, ((class, _), old_row, new_row) => {
    if not before.teaches(user, class) { return false }
    old_experiment = experiment_in(old_row else return true)
    new_experiment = experiment_in(new_row else return true)
    new_experiment == Experiment { ..old_experiment, due: new_experiment.due }
  })
}

fn new_due_reaches_every_jar(before: State, after: State, now: Moment) -> Bool {
  after.experiments.all_changes(before.experiments, (key, _, new_row) => {
    due = experiment_in(new_row else return true).due
    after.jars.all_by(it => it.experiment).under(key).values().all(row => {
      jar = jar_in(row)
      jar.is_over(now) or jar.design.terms?.due == due
    })
  })
}

fn jars_go_with_experiment(before: State, after: State) -> Bool {
  after.experiments.all_changes(before.experiments, (key, _, new_row) => {
    new_row is not none or after.jars.all_by(it => it.experiment).under(key).count() == 0
  })
}

fn experiments_go_with_class(before: State, after: State) -> Bool {
  after.classes.all_changes(before.classes, (class, _, new_row) => {
    new_row is not none or after.experiments.count_under(class) == 0
  })
}
