// Three people do generated things to Eli's notebook, whether or not they may. After each, the
// server has to agree with a plain model of NOTES.md on whether it was allowed, and on what
// everyone sees.
import calls { Edit, ExportCall, Seen }
import server/scenarios { kill, move_clock, start }
import ../share/assessment { Fit }
import ../share/entry { Entry }
import ../share/marks { Mark, Proposal, Reason }
import ../share/scores { Quarter, observed }
import ./account { UserName, signed_in }
import ./helpers { Colleague, colleague, drafting, not_your_notebook, start_managing }
import ./main { play }
import ./news { Errand }
import ./notebooks
import ./notes
import ./responses
import ./reviews
import ./team

type Person = eli | mia | sam

type Action =
  | write(Quarter, Mark)
  | dispute_oldest
  | withdraw_oldest
  | remark_oldest(Mark)
  | save_draft(Mark)
  | sign(Mark)
  | sign_without_reason(Mark)
  | acknowledge
  | rename(who: Person, after: Person)
  | hand_over
  | crash
  | wait_four_days

type Actions = List<Action> where it.size <= 10

data ModelNote {
  id: Text,
  author: Person,
  quarter: Quarter,
  mark: Mark,
  response: Text? = none,
  age: Int = 0,
  original: Mark? = none,
}

type Finding = agrees | off_or_leans | rests | hangs

data ModelReview {
  id: Text,
  rating: Mark,
  finding: Finding,
  reason: Text?,
  notes: List<ModelNote>,
  withdrawn: List<ModelNote>,
  signer: Person,
  names: List<Text>,
  is_acknowledged: Bool = false,
}

type Model {
  people: List<Colleague>,
  names: List<Text> = Person.all.map(person => Text(person.name)),  // By person.
  manager: Person = :mia,
  notes: List<ModelNote> = [],  // Only those that count.
  withdrawn: List<ModelNote> = [],
  drafts: List<Proposal> = List.filled(3, Proposal {}),  // By person.
  reviews: List<ModelReview> = [],
}

test "the server agrees with a plain model of a notebook" (actions: Actions) with scenarios {
  set_time_limit(5m)
  compare(actions)
}

test "it agrees through a handover and back, with a draft and a review on each side"
    with scenarios {
  compare([
    :write(4, 5), :write(4, 4), :save_draft(2), :hand_over, :save_draft(5), :dispute_oldest,
    :withdraw_oldest, :sign(4), :hand_over, :acknowledge, :withdraw_oldest, :crash, :sign(3),
    :acknowledge, :acknowledge,
  ])
}

test "it agrees on marks that are changed early and late, and on which ratings need a reason"
    with scenarios {
  compare([
    :remark_oldest(4), :sign_without_reason(4), :write(4, 2), :sign_without_reason(3), :sign(3),
    :wait_four_days, :remark_oldest(3), :wait_four_days, :remark_oldest(2),
    :write(2, 2), :sign(2), :remark_oldest(3), :sign_without_reason(5), :sign(5),
  ])
}

test "it agrees when people swap names around a handover and its reviews" with scenarios {
  compare([
    :write(2, 3), :sign(3), :rename(:sam, :mia), :rename(:mia, :eli), :withdraw_oldest, :hand_over,
    :write(3, 4), :rename(:eli, :sam), :sign(4), :rename(:mia, :mia), :crash, :acknowledge,
  ])
}

fn compare(actions: [Action]) {
  play(() => {
    var model = Model { people: Person.all.map(person => colleague(person.name)) }
    start_managing(model.person(:mia), model.person(:eli))
    model.act(:write(1, 2))
    for action in actions {
      model.act(action)
      for reader in Person.all { model.check_view(reader) }
    }
  })
}

fn Model.person(self, person: Person) -> Colleague { @people[Int(person)] }

fn Model.act(edit self, action: Action) {
  match action {
    :hand_over => {
      (leaving, eli) = (@person(@manager), @person(:eli))
      leaving.step_down(eli)
      @manager = if @manager is :mia { :sam } else { :mia }
      start_managing(@person(@manager), eli)
    }
    :rename(who, after) => {
      @person(who).rename(UserName(after.name))
      @names[Int(who)] = after.name
    }
    :crash => {
      kill()
      start([])
    }
    :wait_four_days => {
      move_clock(96h)
      for edit note in @notes { note.age += 4 }

      // Otherwise a long run would outlast their sessions.
      for person in Person.all { @people[Int(person)].client = signed_in(person.name) }
    }
    else => for person in Person.all { @attempt(person, action) }
  }
}

fn Model.attempt(edit self, person: Person, action: Action) {
  (caller, eli, is_manager) = (@person(person), @person(:eli), person == @manager)
  may_review = is_manager and not @notes.is_empty()

  // Someone who can't read the year sends what Eli sees, so that only who they are can stop them.
  shown =
    @person(if is_manager { person } else { :eli }).send(Server.notebooks.one_year(eli.id, 2026))

  match action {
    :write(quarter, mark) => {
      adding = Server.notes.add(eli.id, observed(date_in(quarter), mark))
      id = send(caller, adding, is_allowed: is_manager) else return
      @notes.push(ModelNote { id, author: person, quarter, mark })
    }
    :dispute_oldest => {
      note = copy (@notes.first() else return)
      seen = Seen.of(eli.entry(eli, note.id).evidence.observation)
      disputing = Server.responses.add(note.id, seen, "Not a {note.mark}")
      _ = send(caller, disputing, is_allowed: person is :eli and note.response is none) else return
      @notes[0].response = "Not a {note.mark}"
    }
    :withdraw_oldest => {
      note = copy (@notes.first() else return)
      entry = shown.entries.first_where(it => it.id == note.id) else panic("a note is missing")
      withdrawing = Server.notes.withdraw(eli.id, Seen.of(entry))
      _ = send(caller, withdrawing, is_allowed: is_manager and note.author == person) else return
      @withdrawn.push(@notes.remove(0))
    }
    :remark_oldest(mark) => {
      note = copy (@notes.first() else return)
      date = date_in(note.quarter)
      change = Edit.of(observed(date, note.mark), observed(date, mark))
      editing = Server.notes.update(eli.id, note.id, change)
      _ = send(caller, editing, is_allowed: is_manager and note.author == person) else return
      if mark != note.mark and note.age > 7 { @notes[0].original = note.original else note.mark }
      @notes[0].mark = mark
    }
    :save_draft(rating) => {
      draft = Proposal { rating, reason: "Perhaps a {rating}" }
      saving = drafting(eli, draft, over: @drafts[Int(person)])
      _ = send(caller, saving, is_allowed: may_review) else return
      @drafts[Int(person)] = draft
    }
    :sign(rating) | :sign_without_reason(rating) => {
      given: Reason = if action is :sign(_) { "It's deserved" } else { " " }
      finding = finding_for(@notes, rating)
      needs_reason = finding is :off_or_leans | :rests
      proposal = Proposal { rating, summary: "A year", reason: given }
      signing = Server.reviews.sign(eli.id, 2026, Seen.of(shown.fingerprint), proposal)
      is_answered = not needs_reason or action is :sign(_)
      id = send(caller, signing, is_allowed: may_review and is_answered) else return
      reason: Text? = if needs_reason { given } else { none }
      @reviews.push(ModelReview {
        id,
        rating,
        finding,
        reason,
        notes: @notes,
        withdrawn: @withdrawn,
        signer: person,
        names: @names,
      })

      @drafts[Int(person)] = Proposal {}
    }
    :acknowledge => {
      latest = copy (@reviews.last() else return)
      acknowledging = Server.reviews.acknowledge(latest.id, "")
      _ = send(caller, acknowledging, is_allowed: person is :eli and not latest.is_acknowledged)
        else return
      @reviews[@reviews.size - 1].is_acknowledged = true
    }
    :rename(_, _) | :hand_over | :crash | :wait_four_days => {}
  }
}

// Only Q4's date is in the last six weeks.
fn date_in(quarter: Quarter) -> Text { "2026-{(quarter * 3).zero_pad(2)}-30" }

// Returns none if the call was refused.
fn send<T: Owned>(caller: Colleague, call: ExportCall<T>, is_allowed: Bool) -> T? {
  reply = caller.send(call) catch error {
    expect not is_allowed and error.kind is :invalid | :forbidden | :not_found
    return none
  }

  expect is_allowed
  some(reply)
}

fn Model.check_view(self, person: Person) {
  (reader, eli) = (@person(person), @person(:eli))
  expect reader.send(Server.news.errands()) == @errands(person)

  reading = Server.notebooks.one_year(eli.id, 2026)
  if person is not :eli and person != @manager {
    expect reader.refusal(reading) == not_your_notebook
    return
  }

  shown = reader.send(reading)
  expect shown.draft == @drafts[Int(person)]
  expect are_shown(@notes, @names, shown.entries.filter(it => not it.is_withdrawn))

  overview = reader.send(Server.team.overview(2026))
  newest = copy (if person is :eli { overview.own } else { overview.reports[0] }).review
  expect newest?.rating == @reviews.last()?.rating
  expect finding_in(newest?.fit) == @reviews.last()?.finding
  expect newest?.is_partial != true  // They're all signed after their year has ended.

  for review in @reviews {
    signed = reader.send(Server.reviews.signed(eli.id, review.id))
    expect are_shown(review.notes, review.names, signed.entries)
    expect are_shown(review.withdrawn, review.names, signed.withdrawn)
    expect signed.employee == review.names[Int(Person.eli)]
    expect signed.signer == review.names[Int(review.signer)]
    expect signed.employee_address == "eli@example.com"
    expect signed.signer_address == "{review.signer.name}@example.com"
    expect signed.rating == review.rating
      and signed.figures.assessed.result == result_of(review.notes)
    expect signed.figures.assessed.earlier?.result == result_of(before_last_weeks(review.notes))
    expect finding_in(signed.figures.fit) == review.finding and signed.reason == review.reason
  }
}

fn are_shown(wanted: [ModelNote], names: [Text], shown: [Entry]) -> Bool {
  in_order = shown.sorted_by(it => it.id)
  in_order.map(it => (it.id, Text(it.response?.text else ""), it.original?.mark else 0))
      == wanted.map(it => (it.id, Text(it.response else ""), it.shown_original() else 0))
    and in_order.map(it => it.author) == wanted.map(it => names[Int(it.author)])
}

fn ModelNote.shown_original(self) -> Mark? {
  if @original == @mark { none } else { @original }
}

fn before_last_weeks(counted: [ModelNote]) -> List<ModelNote> {
  counted.filter(note => note.quarter < 4)
}

fn finding_for(counted: [ModelNote], rating: Mark) -> Finding {
  whole = result_of(counted) else return :agrees  // Such a year can't be signed.
  if (whole - rating * 100).abs() > 50 { return :off_or_leans }
  if upsets(before_last_weeks(counted), rating, whole) { return :rests }
  if counted.any(note => upsets(counted.filter(it => it.id != note.id), rating, whole)) {
    return :hangs
  }

  :agrees
}

fn upsets(rest: [ModelNote], rating: Mark, whole: Int) -> Bool {
  other = result_of(rest) else return true
  (other - rating * 100).abs() > 50 and (other - whole).abs() >= 20
}

fn finding_in(fit: Fit?) -> Finding? {
  match try fit {
    :supported => :agrees
    :off | :leans_on_recent_weeks => :off_or_leans
    :rests_on_recent_weeks => :rests
    :hangs_on_one_note(_) => :hangs
  }
}

fn Model.errands(self, person: Person) -> List<Errand> {
  match @reviews.last() {
    none if person == @manager and not @notes.is_empty() => [
      :sign(2026, @person(:eli).id, @names[Int(Person.eli)]),
    ]
    some(latest) if person is :eli and not latest.is_acknowledged => [:acknowledge(2026, latest.id)]
    else => []
  }
}

fn result_of(counted: [ModelNote]) -> Int? {
  if counted.is_empty() { return none }

  var averages = List<F64>()
  for quarter in 1..=4 {
    own = counted.filter(note => note.quarter == quarter)
    if own.is_empty() { continue }
    averages.push((F64(own.sum(note => note.mark * 100)) / F64(own.size)).round())
  }

  (averages.sum() / F64(averages.size)).round().to_int()
}
