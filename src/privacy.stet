// Proves that no reply or refusal about a jar depends on what's hidden in it. Nothing calls this
// code.
import error
import server/private_rows { Private }
import ./access { Viewer }
import ./jar { Jar }
import ./reading { Reading }
import ./replies { JarResponse }
import ./report { Report }
import ./sight { Sight }
import ./state { State }
import ./stock { Stock }
import ./window { Place }

// Every request that reads a jar. Add a case for each new function in replies.stet.
pub type Request =
  | list_entry
  | show
  | show_report
  | visit
  | restock(Stock)
  | seal
  | move(Place)
  | open

pub data Asked { viewer: Viewer, request: Request, class: Text, id: Text, now: Moment }

type Outcome = described(JarResponse?) | reported(Report) | seen(Sight) | refused(error.Error)

fn reply_to(edit state: State, asked: Asked) -> Outcome {
  Asked { viewer, request, class, id, now } = asked
  match request {
    :list_entry => {
      stored = state.jars.get((class, id)) else return :described(none)
      :described(replies.list_entry(state, viewer, class, id, stored))
    }
    :show => :described(replies.show(state, viewer, class, id))
    :show_report => :reported(replies.show_report(state, viewer, class, id))
    :visit => :seen(replies.visit(edit state, viewer, class, id, now))
    :restock(stock) => :described(replies.restock(edit state, viewer, class, id, _ => stock))
    :seal => :described(replies.seal(edit state, viewer, class, id, now))
    :move(place) => :described(replies.move(edit state, viewer, class, id, place, now))
    :open => :described(replies.open(edit state, viewer, class, id, now))
  }
}

fn outcome_of(edit state: State, asked: Asked) -> Outcome {
  reply_to(edit state, asked) catch refusal { return :refused(refusal) }
}

// Whoever asks, it makes no difference what's inside a sealed jar or what readings there are,
// unless its student opens it, or a visit sees another cloudiness or other animals.
pub fn inside_changes_no_reply(
  edit state: State,
  asked: Asked,
  student: Str,
  one: Jar,
  two: Jar,
  hour: Int,
  log: List<Reading>,
) -> ProofOnly<Bool> fails nothing {
  claim result by { cases asked.request }

  if asked.request is :open and asked.viewer.id == student { return proof_only(true) }

  state.jars.put((asked.class, asked.id), Private(student, one))
  first = outcome_of(edit state, asked)

  state.jars.put((asked.class, asked.id), Private(student, two))
  state.readings.put((asked.class, asked.id, hour), Private(student, log))
  second = outcome_of(edit state, asked)

  looks_different = first is :seen(a)
    and second is :seen(b)
    and (a.cloudiness != b.cloudiness or a.animals != b.animals)
  proof_only(if one.differs_only_inside(two) { looks_different or identical(first, second) })
}

// To anyone but its student and their teacher, a jar is just like one that doesn't exist.
pub fn stranger_sees_no_jar(edit state: State, asked: Asked) -> ProofOnly<Bool> fails nothing {
  claim result

  // This doesn't call `teaches`, or a mistake there would change the rule along with the code.
  is_teacher = state.classes.get(asked.class)?.owner == asked.viewer.id
  is_student = state.jars.get((asked.class, asked.id))?.owner == asked.viewer.id
  if is_teacher or is_student { return proof_only(true) }

  with_jar = outcome_of(edit state, asked)
  state.jars.remove((asked.class, asked.id))
  without = outcome_of(edit state, asked)
  proof_only(identical(with_jar, without))
}
