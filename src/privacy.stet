// Proves that no reply or refusal about a jar depends on what's hidden in it. Nothing calls this
// code.
import error
import server/private_rows { Private }
import ./access { Viewer }
import ./jar { twins_keep_time, Jar }
import ./reading { Reading }
import ./replies { JarResponse }
import ./report { Report }
import ./results { Row }
import ./sight { Sight }
import ./state { State }
import ./stock { Stock }
import ./window { Place }

// Every request that reads a jar. For a new function in replies.stet, add a case and a proof.
pub type Request =
  | list_entry
  | show
  | show_report
  | result_row(name: Text)
  | hours_behind
  | visit
  | change_due(Moment)
  | refuse_if_entered
  | restock(Stock)
  | seal
  | move(Place)
  | open

pub data Asked { viewer: Viewer, class: Text, id: Text, now: Moment }

type Outcome =
  | described(JarResponse?)
  | reported(Report)
  | listed(Row)
  | counted(Int)
  | seen(Sight)
  | reached(Bool)
  | refused(error.Error)

inline fn reply_to(edit state: State, asked: Asked, request: Request) -> Outcome {
  Asked { viewer, class, id, now } = asked
  match request {
    :list_entry => {
      stored = state.jars.get((class, id)) else return :described(none)
      :described(replies.list_entry(state, viewer, class, id, stored, now))
    }
    :show => :described(replies.show(state, viewer, class, id, now))
    :show_report => :reported(replies.show_report(state, viewer, class, id, now))
    :result_row(name) => :listed(replies.result_row(state, viewer, class, id, name, now))
    :hours_behind => :counted(replies.hours_behind(state, viewer, class, id, now))
    :visit => :seen(replies.visit(edit state, viewer, class, id, now))
    :change_due(due) => :reached(replies.change_due(edit state, viewer, class, id, due, now))
    :refuse_if_entered => {
      replies.refuse_if_entered(state, viewer, class, id)
      :described(none)
    }
    :restock(stock) => :described(replies.restock(edit state, viewer, class, id, _ => stock, now))
    :seal => :described(replies.seal(edit state, viewer, class, id, now))
    :move(place) => :described(replies.move(edit state, viewer, class, id, place, now))
    :open => :described(replies.open(edit state, viewer, class, id, now))
  }
}

inline fn outcome_of(edit state: State, asked: Asked, request: Request) -> Outcome {
  reply_to(edit state, asked, request) catch refusal { return :refused(refusal) }
}

// Two versions of the jar that's asked about, and some readings that only the second has.
pub data Twins { student: Text, one: Jar, two: Jar, hour: Int, log: List<Reading> }

// Makes the same request about each of the twins.
inline fn outcomes(
  edit state: State,
  asked: Asked,
  request: Request,
  twins: Twins,
) -> (Outcome, Outcome) fails nothing {
  Twins { student, one, two, hour, log } = twins
  proof twins_keep_time(one, two, asked.now)
  state.jars.put((asked.class, asked.id), Private(student, one))
  first = outcome_of(edit state, asked, request)

  state.jars.put((asked.class, asked.id), Private(student, two))
  state.readings.put((asked.class, asked.id, hour), Private(student, log))
  second = outcome_of(edit state, asked, request)
  (first, second)
}

// Whether the outcome is the same for both, if they differ only inside.
inline fn hides_inside(
  edit state: State,
  asked: Asked,
  request: Request,
  twins: Twins,
) -> ProofOnly<Bool> {
  (first, second) = outcomes(edit state, asked, request, twins)
  proof_only(if twins.one.differs_only_inside(twins.two) { identical(first, second) })
}

// Whoever asks, it makes no difference what's inside a sealed jar or what readings it has. Each
// request has a proof of its own, since one for all of them is too long a search.
pub fn list_hides(edit state: State, asked: Asked, twins: Twins) -> ProofOnly<Bool> {
  claim result

  hides_inside(edit state, asked, :list_entry, twins)
}

pub fn show_hides(edit state: State, asked: Asked, twins: Twins) -> ProofOnly<Bool> {
  claim result

  hides_inside(edit state, asked, :show, twins)
}

pub fn report_hides(edit state: State, asked: Asked, twins: Twins) -> ProofOnly<Bool> {
  claim result

  (first, second) = outcomes(edit state, asked, :show_report, twins)
  spec are_alike = twins.one.differs_only_inside(twins.two)
  prove if are_alike and first is :refused(a) and second is :refused(b) { identical(a, b) }

  proof_only(if are_alike { identical(first, second) })
}

pub fn results_hide(edit state: State, asked: Asked, twins: Twins, name: Text) -> ProofOnly<Bool> {
  claim result

  hides_inside(edit state, asked, :result_row(name), twins)
}

pub fn hours_behind_hides(edit state: State, asked: Asked, twins: Twins) -> ProofOnly<Bool> {
  claim result

  hides_inside(edit state, asked, :hours_behind, twins)
}

// A visit may see another cloudiness or other animals, and nothing else.
pub fn visit_hides(edit state: State, asked: Asked, twins: Twins) -> ProofOnly<Bool> {
  claim result

  (first, second) = outcomes(edit state, asked, :visit, twins)
  spec are_alike = twins.one.differs_only_inside(twins.two)

  // Without these two, the next step takes a much longer search.
  prove first is :seen(_) | :refused(_) and second is :seen(_) | :refused(_)
  prove if are_alike { (first is :refused(_)) == (second is :refused(_)) }
  prove if are_alike { (first is :seen(_)) == (second is :seen(_)) }
  prove if are_alike and first is not :seen(_) { identical(first, second) }
  prove if first is :seen(a) { a.is_at(twins.one.spec_age(asked.now)) }
  prove if second is :seen(b) { b.is_at(twins.two.spec_age(asked.now)) }

  looks_different = first is :seen(a)
    and second is :seen(b)
    and (a.cloudiness != b.cloudiness or a.animals != b.animals)
  proof_only(if are_alike { looks_different or identical(first, second) })
}

pub fn change_due_hides(
  edit state: State,
  asked: Asked,
  twins: Twins,
  due: Moment,
) -> ProofOnly<Bool> {
  claim result

  (first, second) = outcomes(edit state, asked, :change_due(due), twins)
  spec are_alike = twins.one.differs_only_inside(twins.two)
  prove if are_alike { (first is :refused(_)) == (second is :refused(_)) }

  proof_only(if are_alike { identical(first, second) })
}

pub fn leaving_hides(edit state: State, asked: Asked, twins: Twins) -> ProofOnly<Bool> {
  claim result

  hides_inside(edit state, asked, :refuse_if_entered, twins)
}

pub fn restock_hides(
  edit state: State,
  asked: Asked,
  twins: Twins,
  stock: Stock,
) -> ProofOnly<Bool> {
  claim result

  hides_inside(edit state, asked, :restock(stock), twins)
}

pub fn seal_hides(edit state: State, asked: Asked, twins: Twins) -> ProofOnly<Bool> {
  claim result

  (first, second) = outcomes(edit state, asked, :seal, twins)
  spec are_alike = twins.one.differs_only_inside(twins.two)
  prove if are_alike { (first is :refused(_)) == (second is :refused(_)) }
  prove if are_alike and first is :refused(a) and second is :refused(b) { identical(a, b) }

  proof_only(if are_alike { identical(first, second) })
}

pub fn move_hides(edit state: State, asked: Asked, twins: Twins, place: Place) -> ProofOnly<Bool> {
  claim result

  (first, second) = outcomes(edit state, asked, :move(place), twins)
  spec are_alike = twins.one.differs_only_inside(twins.two)
  prove if are_alike { (first is :refused(_)) == (second is :refused(_)) }
  prove if are_alike and first is :refused(a) and second is :refused(b) { identical(a, b) }

  proof_only(if are_alike { identical(first, second) })
}

// Its student is meant to find out, by opening it.
pub fn open_hides(edit state: State, asked: Asked, twins: Twins) -> ProofOnly<Bool> {
  claim result

  if asked.viewer.id == twins.student { return proof_only(true) }
  hides_inside(edit state, asked, :open, twins)
}

// To anyone but its student and their teacher, a jar is just like one that doesn't exist.
pub fn stranger_sees_no_jar(edit state: State, asked: Asked, request: Request) -> ProofOnly<Bool>
    fails nothing {
  claim result

  // This doesn't call `teaches`, or a mistake there would change the rule along with the code.
  is_teacher = state.classes.get(asked.class)?.owner == asked.viewer.id
  is_student = state.jars.get((asked.class, asked.id))?.owner == asked.viewer.id
  if is_teacher or is_student { return proof_only(true) }

  with_jar = outcome_of(edit state, asked, request)
  state.jars.remove((asked.class, asked.id))
  without = outcome_of(edit state, asked, request)
  proof_only(identical(with_jar, without))
}
