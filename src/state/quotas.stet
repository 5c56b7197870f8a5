// How much a class and a member may have. An honest request can go over, and then gets 409 with the
// message of the first quota that it breaks.
part of state

const max_experiments_per_class = 50
const max_jars_per_student = 20    // in one class
const max_classes_per_member = 50  // taught, and as many again taken
const max_students_per_class = 500

fn guard_quotas(before: State, after: State, edit tx: Tx) {
  tx.guard_rule(
    "a class has a limited number of experiments",
    after.experiments.all_changes(before.experiments, ((class, _), _, _) => {
      after.experiments.count_under(class) <= max_experiments_per_class
    }),
    message: "The class has too many experiments.",
  )

  tx.guard_rule(
    "a student has a limited number of jars",
    after.jars.all_changes(before.jars, ((class, _), _, new_row) => {
      row = new_row else return true
      after.jars.count_by(it => it.student, (class, row.owner)) <= max_jars_per_student
    }),
    message: "That student has too many jars.",
  )

  tx.guard_rule(
    "a member has a limited number of classes",
    after.classes.count_by(it => it.teacher, tx.user_id) <= max_classes_per_member
      and after.students.count_by(it => it.student, tx.user_id) <= max_classes_per_member,
    message: "You have too many classes.",
  )

  tx.guard_rule(
    "a class has a limited number of students",
    after.students.all_changes(before.students, ((class, _), _, _) => {
      after.students.count_under(class) <= max_students_per_class
    }),
    message: "The class is full.",
  )
}
