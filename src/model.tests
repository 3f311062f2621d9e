// Three people do generated things to Eli's notebook, whether or not they may. After each, the
// server has to agree with a plain model of NOTES.md on whether it was allowed, and on what
// everyone sees.
import calls { Edit, ExportCall, Seen }
import server/scenarios { kill, start }
import ../share/marks { Mark, Proposal }
import ../share/scores { Quarter, observed }
import ./entries { Entry }
import ./helpers { Colleague, colleague, not_your_notebook, start_managing }
import ./main { play }
import ./managing
import ./news { Errand }
import ./notebooks
import ./notes
import ./responses
import ./reviews

type Person = eli | mia | sam

type Action =
  | write(Quarter, Mark)
  | dispute_oldest
  | withdraw_oldest
  | save_draft(Mark)
  | sign(Mark)
  | acknowledge
  | hand_over
  | crash

type Actions = List<Action> where it.size <= 10

data ModelNote { id: Text, author: Person, quarter: Quarter, mark: Mark, response: Text? = none }

data ModelReview {
  id: Text,
  rating: Mark,
  notes: List<ModelNote>,
  withdrawn: List<ModelNote>,
  is_acknowledged: Bool = false,
}

type Model {
  people: List<Colleague>,
  manager: Person = :mia,
  notes: List<ModelNote> = [],  // Only those that count.
  withdrawn: List<ModelNote> = [],
  drafts: List<Proposal> = List.filled(3, Proposal {}),  // By person.
  reviews: List<ModelReview> = [],
}

test "the server agrees with a plain model of a notebook" (actions: Actions) with scenarios {
  set_time_limit(5m)
  compare(actions)
}

test "it agrees through a handover and back, with a draft and a review on each side"
    with scenarios {
  compare([
    :write(4, 5), :write(4, 4), :save_draft(2), :hand_over, :save_draft(5), :dispute_oldest,
    :withdraw_oldest, :sign(4), :hand_over, :acknowledge, :withdraw_oldest, :crash, :sign(3),
    :acknowledge, :acknowledge,
  ])
}

fn compare(actions: [Action]) {
  play(() => {
    var model = Model { people: Person.all.map(person => colleague(person.name)) }
    start_managing(model.person(:mia), model.person(:eli))
    model.act(:write(1, 2))
    for action in actions {
      model.act(action)
      for reader in Person.all { model.check_view(reader) }
    }
  })
}

fn Model.person(self, person: Person) -> Colleague { @people[Int(person)] }

fn Model.act(edit self, action: Action) {
  match action {
    :hand_over => {
      (leaving, eli) = (@person(@manager), @person(:eli))
      leaving.send(Server.managing.end(eli.id, leaving.id))
      @manager = if @manager is :mia { :sam } else { :mia }
      start_managing(@person(@manager), eli)
    }
    :crash => {
      kill()
      start([])
    }
    else => for person in Person.all { @attempt(person, action) }
  }
}

fn Model.attempt(edit self, person: Person, action: Action) {
  (caller, eli, is_manager) = (@person(person), @person(:eli), person == @manager)
  may_review = is_manager and not @notes.is_empty()

  // Someone who can't read the year sends what Eli sees, so that only who they are can stop them.
  shown =
    @person(if is_manager { person } else { :eli }).send(Server.notebooks.one_year(eli.id, 2026))

  match action {
    :write(quarter, mark) => {
      adding = Server.notes.add(eli.id, observed("2026-{(quarter * 3).zero_pad(2)}-30", mark))
      id = send(caller, adding, is_allowed: is_manager) else return
      @notes.push(ModelNote { id, author: person, quarter, mark })
    }
    :dispute_oldest => {
      note = copy (@notes.first() else return)
      seen = Seen.of(eli.entry(eli, note.id).evidence.observation)
      disputing = Server.responses.add(note.id, seen, "Not a {note.mark}")
      _ = send(caller, disputing, is_allowed: person is :eli and note.response is none) else return
      @notes[0].response = "Not a {note.mark}"
    }
    :withdraw_oldest => {
      note = copy (@notes.first() else return)
      entry = shown.entries.first_where(it => it.id == note.id) else panic("a note is missing")
      withdrawing = Server.notes.withdraw(eli.id, Seen.of(entry))
      _ = send(caller, withdrawing, is_allowed: is_manager and note.author == person) else return
      @withdrawn.push(@notes.remove(0))
    }
    :save_draft(rating) => {
      draft = Proposal { rating }
      saving = Server.reviews.save_draft(eli.id, 2026, Edit.of(@drafts[Int(person)], draft))
      _ = send(caller, saving, is_allowed: may_review) else return
      @drafts[Int(person)] = draft
    }
    :sign(rating) => {
      proposal = Proposal { rating, summary: "A year", reason: "It's deserved" }
      signing = Server.reviews.sign(eli.id, 2026, Seen.of(shown.fingerprint), proposal)
      id = send(caller, signing, is_allowed: may_review) else return
      @reviews.push(ModelReview { id, rating, notes: @notes, withdrawn: @withdrawn })
      @drafts[Int(person)] = Proposal {}
    }
    :acknowledge => {
      latest = copy (@reviews.last() else return)
      acknowledging = Server.reviews.acknowledge(latest.id, "")
      _ = send(caller, acknowledging, is_allowed: person is :eli and not latest.is_acknowledged)
        else return
      @reviews[@reviews.size - 1].is_acknowledged = true
    }
    :hand_over | :crash => {}
  }
}

// Returns none if the call was refused.
fn send<T: Owned>(caller: Colleague, call: ExportCall<T>, is_allowed: Bool) -> T? {
  reply = caller.send(call) catch error {
    expect not is_allowed and error.kind is :invalid | :forbidden | :not_found
    return none
  }

  expect is_allowed
  some(reply)
}

fn Model.check_view(self, person: Person) {
  (reader, eli) = (@person(person), @person(:eli))
  expect reader.send(Server.news.errands()) == @errands(person)

  reading = Server.notebooks.one_year(eli.id, 2026)
  if person is not :eli and person != @manager {
    expect reader.refusal(reading) == not_your_notebook
    return
  }

  shown = reader.send(reading)
  expect shown.draft == @drafts[Int(person)]
  expect shown.entries.filter(it => not it.is_withdrawn).map(it => it.id).sorted()
    == @notes.map(it => it.id)

  for review in @reviews {
    signed = reader.send(Server.reviews.signed(eli.id, review.id))
    expect are_shown(review.notes, signed.entries) and are_shown(review.withdrawn, signed.withdrawn)
    expect signed.rating == review.rating
      and signed.figures.assessed.result == result_of(review.notes)
  }
}

fn are_shown(wanted: [ModelNote], shown: [Entry]) -> Bool {
  shown.sorted_by(it => it.id).map(it => (it.id, Text(it.response?.text else "")))
    == wanted.map(it => (it.id, Text(it.response else "")))
}

fn Model.errands(self, person: Person) -> List<Errand> {
  match @reviews.last() {
    none if person == @manager and not @notes.is_empty() => [:sign(2026, @person(:eli).id, "eli")]
    some(latest) if person is :eli and not latest.is_acknowledged => [:acknowledge(2026, latest.id)]
    else => []
  }
}

fn result_of(counted: [ModelNote]) -> Int {
  var averages = List<F64>()
  for quarter in 1..=4 {
    own = counted.filter(note => note.quarter == quarter)
    if own.is_empty() { continue }
    averages.push((F64(own.sum(note => note.mark * 100)) / F64(own.size)).round())
  }

  (averages.sum() / F64(averages.size)).round().to_int() else panic("a review has no notes")
}
