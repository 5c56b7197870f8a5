// The stored data, and the rules that every change to it has to follow.
import server/private_rows { Private }
import server/saved_state { Tx }
import server/store

const max_classes_per_teacher = 50

pub type ClassName = Text
  where not it.is_blank() and it.size <= 200, "must have 1 to 200 bytes, and not be blank"

// Students join a class with its code.
pub data Class { name: ClassName, code: Text }

pub data ClassIndexes { teacher: store.Index<Text> }

pub ClassIndexes is store.Indexes<Text, Private<Class>> {
  fn add_keys(edit self, _id: Text, class: Private<Class>) { @teacher.add(class.owner) }
}

// Any module can find, count, save and remove a `Private` row, but can only look inside one through
// access.stet.
pub type State {
  // A class is owned by its teacher.
  pub classes: store.Table<Text, Private<Class>, store.InMemory, ClassIndexes> = store.Table(),
}

pub State is store.Tables

pub const database = saved_state.Database<State>.new()

// Deletes a removed member's rows. The library calls it as that member.
pub fn State.remove_member(edit self, edit tx: Tx, _member_id: Str) {
  State { classes: _ } = self  // A new table won't compile until it's listed here.
  for class in @classes.all_with_key(it => it.teacher, tx.user_id).keys() { @classes.remove(class) }
}

pub State is saved_state.Stored {
  keeps_members = true

  // This runs after every change, whichever route made it. If a rule is broken, nothing is saved.
  fn rules(before: State, after: State, edit tx: Tx) {
    State { classes } = after  // A new table won't compile until it's listed here.
    user = tx.user_id

    only_own_classes = classes.all_old_rows(before.classes, class => class.owner == user)
      and classes.all_new_values(before.classes, class => class.owner, owner => owner == user)
    tx.guard_rule("only its teacher can change a class", only_own_classes)

    tx.guard_rule(
      "a teacher has a limited number of classes",
      classes.count_by(it => it.teacher, user) <= max_classes_per_teacher,
      message: "You have too many classes.",
    )
  }
}
