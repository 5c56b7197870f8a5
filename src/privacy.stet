// Proves that no reply or refusal about a jar depends on what's hidden in it. Each proof is about
// one request, and `twins_stay_twins` in proofs/jar.stet carries that on to the next. Nothing calls
// this code.
import error
import server/private_rows { Private }
import ./access { Viewer }
import ./jar { twins_keep_time, Jar }
import ./reading { Reading }
import ./replies { JarResponse }
import ./report { Report }
import ./results { Row }
import ./sight { Sight }
import ./state { State }
import ./stock { Stock }
import ./window { Place }

// Every request that reads a jar. For a new function in replies.stet, add a case and a proof.
pub type Request =
  | list_entry
  | show
  | show_report
  | result_row(name: Text)
  | hours_behind
  | visit
  | change_due(Moment)
  | refuse_if_entered
  | restock(Stock)
  | seal
  | move(Place)
  | open

pub data Asked { viewer: Viewer, class: Text, id: Text, now: Moment }

// What whoever asked is told.
type Outcome =
  | listed(JarResponse?)
  | described(JarResponse)
  | reported(Report)
  | in_results(Row)
  | counted(Int)
  | seen(Sight)
  | reached(Bool)
  | may_leave
  | refused(error.Error)

inline fn reply_to(edit state: State, asked: Asked, request: Request) -> Outcome {
  Asked { viewer, class, id, now } = asked
  match request {
    :list_entry => {
      stored = state.jars.get((class, id)) else return :listed(none)
      :listed(replies.list_entry(state, viewer, class, id, stored, now))
    }
    :show => :described(replies.show(state, viewer, class, id, now))
    :show_report => :reported(replies.show_report(state, viewer, class, id, now))
    :result_row(name) => :in_results(replies.result_row(state, viewer, class, id, name, now))
    :hours_behind => :counted(replies.hours_behind(state, viewer, class, id, now))
    :visit => :seen(replies.visit(edit state, viewer, class, id, now))
    :change_due(due) => :reached(replies.change_due(edit state, viewer, class, id, due, now))
    :refuse_if_entered => {
      replies.refuse_if_entered(state, viewer, class, id)
      :may_leave
    }
    :restock(stock) => :described(replies.restock(edit state, viewer, class, id, _ => stock, now))
    :seal => :described(replies.seal(edit state, viewer, class, id, now))
    :move(place) => :described(replies.move(edit state, viewer, class, id, place, now))
    :open => :described(replies.open(edit state, viewer, class, id, now))
  }
}

inline fn outcome_of(edit state: State, asked: Asked, request: Request) -> Outcome {
  reply_to(edit state, asked, request) catch refusal { return :refused(refusal) }
}

// Two versions of the jar that's asked about, and some readings that only the second has.
pub data Twins { student: Text, one: Jar, two: Jar, hour: Int, log: List<Reading> }

spec fn Twins.are_alike(self) -> Bool { @one.differs_only_inside(@two) }

// Makes the same request about each of the twins.
inline fn outcomes(
  edit state: State,
  asked: Asked,
  request: Request,
  twins: Twins,
) -> (Outcome, Outcome) fails nothing {
  Twins { student, one, two, hour, log } = twins
  proof twins_keep_time(one, two, asked.now)
  state.jars.put((asked.class, asked.id), Private(student, one))
  first = outcome_of(edit state, asked, request)

  state.jars.put((asked.class, asked.id), Private(student, two))
  state.readings.put((asked.class, asked.id, hour), Private(student, log))
  second = outcome_of(edit state, asked, request)
  (first, second)
}

// Whether the outcome is the same for both, if they differ only inside.
inline fn hides_inside(twins: Twins, both: (Outcome, Outcome)) -> ProofOnly<Bool> {
  // These follow from the result, but each caller proves them first, which saves it a long search.
  proved require if twins.are_alike() { (both.0 is :refused(_)) == (both.1 is :refused(_)) }
  proved require if twins.are_alike() and both is (:refused(a), :refused(b)) { identical(a, b) }

  proof_only(if twins.are_alike() { identical(both.0, both.1) })
}

// Whoever asks, it makes no difference what's inside a sealed jar or what readings it has. Each
// function in replies.stet has a proof that's named after it, since one for all of them is too long
// a search. Only a visit and an opening may tell more, so only their proofs differ.
pub fn list_entry_hides(edit state: State, asked: Asked, twins: Twins) -> ProofOnly<Bool> {
  claim result

  hides_inside(twins, outcomes(edit state, asked, :list_entry, twins))
}

pub fn show_hides(edit state: State, asked: Asked, twins: Twins) -> ProofOnly<Bool> {
  claim result

  hides_inside(twins, outcomes(edit state, asked, :show, twins))
}

pub fn show_report_hides(edit state: State, asked: Asked, twins: Twins) -> ProofOnly<Bool> {
  claim result

  hides_inside(twins, outcomes(edit state, asked, :show_report, twins))
}

pub fn result_row_hides(
  edit state: State,
  asked: Asked,
  twins: Twins,
  name: Text,
) -> ProofOnly<Bool> {
  claim result

  hides_inside(twins, outcomes(edit state, asked, :result_row(name), twins))
}

pub fn hours_behind_hides(edit state: State, asked: Asked, twins: Twins) -> ProofOnly<Bool> {
  claim result

  hides_inside(twins, outcomes(edit state, asked, :hours_behind, twins))
}

// A visit may see another cloudiness or other animals, and nothing else. So this can't use
// `hides_inside`, which allows no difference.
pub fn visit_hides(edit state: State, asked: Asked, twins: Twins) -> ProofOnly<Bool> {
  claim result

  spec may_see = asked.viewer.id == twins.student or state.teaches(asked.viewer.id, asked.class)
  (first, second) = outcomes(edit state, asked, :visit, twins)
  spec are_alike = twins.are_alike()

  // These steps save a long search. Both visits go through or neither does, and at the same hour.
  prove first is :seen(_) | :refused(_) and second is :seen(_) | :refused(_)
  prove if are_alike {
    (first is :seen(_)) == (may_see and not twins.one.is_over(asked.now))
  }

  prove if are_alike {
    (second is :seen(_)) == (may_see and not twins.two.is_over(asked.now))
  }

  prove if are_alike { (first is :seen(_)) == (second is :seen(_)) }
  prove if are_alike and first is not :seen(_) { identical(first, second) }
  prove if first is :seen(a) { a.is_at(twins.one.spec_age(asked.now)) }
  prove if second is :seen(b) { b.is_at(twins.two.spec_age(asked.now)) }

  looks_different = first is :seen(a)
    and second is :seen(b)
    and (a.cloudiness != b.cloudiness or a.animals != b.animals)
  proof_only(if are_alike { looks_different or identical(first, second) })
}

pub fn change_due_hides(
  edit state: State,
  asked: Asked,
  twins: Twins,
  due: Moment,
) -> ProofOnly<Bool> {
  claim result

  hides_inside(twins, outcomes(edit state, asked, :change_due(due), twins))
}

pub fn refuse_if_entered_hides(edit state: State, asked: Asked, twins: Twins) -> ProofOnly<Bool> {
  claim result

  hides_inside(twins, outcomes(edit state, asked, :refuse_if_entered, twins))
}

pub fn restock_hides(
  edit state: State,
  asked: Asked,
  twins: Twins,
  stock: Stock,
) -> ProofOnly<Bool> {
  claim result

  hides_inside(twins, outcomes(edit state, asked, :restock(stock), twins))
}

pub fn seal_hides(edit state: State, asked: Asked, twins: Twins) -> ProofOnly<Bool> {
  claim result

  hides_inside(twins, outcomes(edit state, asked, :seal, twins))
}

pub fn move_hides(edit state: State, asked: Asked, twins: Twins, place: Place) -> ProofOnly<Bool> {
  claim result

  hides_inside(twins, outcomes(edit state, asked, :move(place), twins))
}

// Its student is meant to find out, by opening it.
pub fn open_hides(edit state: State, asked: Asked, twins: Twins) -> ProofOnly<Bool> {
  claim result

  if asked.viewer.id == twins.student { return proof_only(true) }
  hides_inside(twins, outcomes(edit state, asked, :open, twins))
}

// To anyone but its student and their teacher, a jar is just like one that doesn't exist.
pub fn stranger_sees_no_jar(edit state: State, asked: Asked, request: Request) -> ProofOnly<Bool>
    fails nothing {
  claim result

  // This doesn't call `teaches`, or a mistake there would change the rule along with the code.
  is_teacher = state.classes.get(asked.class)?.owner == asked.viewer.id
  is_student = state.jars.get((asked.class, asked.id))?.owner == asked.viewer.id
  if is_teacher or is_student { return proof_only(true) }

  with_jar = outcome_of(edit state, asked, request)
  state.jars.remove((asked.class, asked.id))
  without = outcome_of(edit state, asked, request)
  proof_only(identical(with_jar, without))
}
