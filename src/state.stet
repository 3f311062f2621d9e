// What the server saves. Rows are held in memory, and each change is synced to a log on disk before
// the reply is sent.
import server/members
import server/private_rows { Private }
import server/saved_state
import server/store
import ./records { Acknowledgment, Note, Response, Review, ReviewDraft }
import ./roles { Role }
import ./rules

// A form shows the message that follows each `where`.
pub type UserName = Text
  where not it.is_blank() and it.char_count() <= 100, "Enter a name of up to 100 characters."

pub data ManagerIndexes { manager: store.Index<Text> }

pub ManagerIndexes is store.Indexes<Text, Text> {
  fn add_keys(edit self, _employee_id: Text, manager_id: Text) { @manager.add(manager_id) }
}

// Someone's request to be a manager. Its key says all that there is to it.
pub data Request {}
pub data RequestIndexes { manager: store.Index<Text> }

pub RequestIndexes is store.Indexes<(Text, Text), Request> {
  fn add_keys(edit self, key: (Text, Text), _request: Request) { @manager.add(key.1) }
}

pub type State {
  // By user id. People may share a name, so show the address too wherever a mix-up would hurt.
  pub names: store.Table<Text, UserName> = store.Table(),

  // The name that each person joined under, once they've changed it. Older reviews go by these.
  pub joined_as: store.Table<Text, UserName> = store.Table(),

  // Email addresses in lower case, by user id. A query can't read them from the accounts.
  pub addresses: store.Table<Text, Text> = store.Table(),

  // By the employee's address, since they may not have joined yet, and the manager's id.
  pub requests: store.Table<(Text, Text), Request, store.InMemory, RequestIndexes> = store.Table(),

  // The id of each employee's manager, by the employee's id.
  pub managers: store.Table<Text, Text, store.InMemory, ManagerIndexes> = store.Table(),

  // A notebook's rows belong to its employee, and each key is their id and then the row's. A
  // response has the same key as its note, and an acknowledgment the same as its review.
  pub notes: store.Table<(Text, Text), Private<Note>> = store.Table(),
  pub responses: store.Table<(Text, Text), Private<Response>> = store.Table(),
  pub reviews: store.Table<(Text, Text), Private<Review>> = store.Table(),
  pub acknowledgments: store.Table<(Text, Text), Private<Acknowledgment>> = store.Table(),

  // A draft belongs to its manager. The key is their id, the employee's id and the year.
  pub drafts: store.Table<(Text, Text, Int), Private<ReviewDraft>> = store.Table(),
}

pub State is store.Tables

pub fn State.add_person(edit self, id: Str, name: UserName, address: Str) {
  @names.put(id, name)
  @addresses.put(id, address.lower_ascii())
}

pub fn State.address_of(self, user_id: Str) -> Text {
  @addresses.get(user_id) else panic("every account is added with its address")
}

pub fn State.has_asked(self, manager_id: Str, employee_id: Str) -> Bool {
  // The rules and the code both call this, so only this claim would notice a mistake in it.
  claim result
    == (@addresses.row(employee_id) is some(saved)
      and @requests.row((saved, manager_id)) is not none)

  @addresses.get(employee_id) is some(address) and @requests.has((address, manager_id))
}

pub fn State.manages(self, manager_id: Str, employee_id: Str) -> Bool {
  // The rules and the code both call this, so only this claim would notice a mistake in it.
  claim result == (@managers.row(employee_id) is some(saved) and saved == manager_id)

  @managers.get(employee_id) == manager_id
}

pub const database = saved_state.Database<State>.new()

// Users sign in with an email address that they've shown is theirs. Their session is in a cookie.
pub const store_options: saved_state.Options = saved_state.Options {
  members: members.Options {
    token_transport: :cookie,
    names: :confirmed_emails,
    // So that an admin who leaves can be removed by another. Any admin can then demote or disable
    // the rest, so say that in your README.
    top_role: Role.admin.rank(),
  },
}

pub State is saved_state.Stored {
  keeps_members = true
  keeps_jobs = true
  staff_role = Role.staff.rank()  // The lowest rank for an export that takes `Staff`.

  // This runs after every change, and nothing is saved if a rule is broken. Each `proved require`
  // has `stet prove` show that no mutation can break that rule, and takes the name of the function
  // in rules.stet that says what it means.
  fn rules(before: State, after: State, edit tx: saved_state.Tx) {
    // A new table won't compile until it's listed here. Give it a rule in rules.stet.
    State {
      names: _,
      joined_as: _,
      addresses: _,
      requests: _,
      managers: _,
      notes: _,
      responses: _,
      reviews: _,
      acknowledgments: _,
      drafts: _,
    } = after

    // ## Accounts
    // These six are only guarded. Whether an id is new, who has joined and which address is saved
    // are up to Stet's accounts, which a proof can't see into. Just the two that begin "only staff"
    // could be proved without knowing that.

    tx.guard_rule(
      "only staff can set someone else's name or address",
      rules.accounts_are_own(before, after, tx),
    )

    tx.guard_rule(
      "once I've joined, nobody but me changes my name",
      rules.names_are_own_once_joined(before, after, tx),
    )

    tx.guard_rule(
      "the name that I joined under is kept for good",
      rules.names_on_joining_are_kept(before, after, tx),
    )

    tx.guard_rule("only staff add an account", rules.accounts_are_added_by_staff(before, after, tx))

    tx.guard_rule(
      "an account keeps the address that it began with",
      rules.addresses_are_fixed(before, after, tx),
    )

    tx.guard_rule(
      "nobody is invited at an address outside ASCII",
      rules.invitations_are_to_ascii(before, after, tx),
    )

    // ## Managers

    new_managers_are_from_ascii = tx.keeps_rule(
      "nobody asks or is accepted from an address outside ASCII",
      rules.new_managers_are_from_ascii(before, after),
    )
    proved require new_managers_are_from_ascii

    requests_are_own = tx.keeps_rule(
      "nobody asks or declines for someone else",
      rules.requests_are_own(before, after, tx),
    )
    proved require requests_are_own

    managers_are_accepted = tx.keeps_rule(
      "my manager asked, I accepted, and it isn't me",
      rules.managers_are_accepted(before, after, tx),
    )
    proved require managers_are_accepted

    managers_are_not_dropped = tx.keeps_rule(
      "my manager steps down, or other staff remove them",
      rules.managers_are_not_dropped(before, after, tx),
    )
    proved require managers_are_not_dropped

    // ## Notes

    notes_are_the_managers = tx.keeps_rule(
      "only my manager changes notes, and only their own",
      rules.notes_are_the_managers(before, after, tx),
    )
    proved require notes_are_the_managers

    marks_are_dated_truly = tx.keeps_rule(
      "a note says when its date or mark was last set",
      rules.marks_are_dated_truly(before, after, tx),
    )
    proved require marks_are_dated_truly

    dates_are_from_this_year_or_last = tx.keeps_rule(
      "a note is only given a date from this year or last",
      rules.dates_are_from_this_year_or_last(before, after),
    )
    proved require dates_are_from_this_year_or_last

    edits_are_shown = tx.keeps_rule("an edited note says so", rules.edits_are_shown(before, after))
    proved require edits_are_shown

    edits_are_dated_truly = tx.keeps_rule(
      "a note says on which day it was last edited",
      rules.edits_are_dated_truly(before, after, tx),
    )
    proved require edits_are_dated_truly

    notes_keep_their_first_day = tx.keeps_rule(
      "a note keeps the day that it was first written",
      rules.notes_keep_their_first_day(before, after, tx),
    )
    proved require notes_keep_their_first_day

    originals_are_kept = tx.keeps_rule(
      "a note that's changed late keeps its original",
      rules.originals_are_kept(before, after, tx),
    )
    proved require originals_are_kept

    notes_stay_in_their_year = tx.keeps_rule(
      "a note stays in its year once it's answered or a week old",
      rules.notes_stay_in_their_year(before, after, tx),
    )
    proved require notes_stay_in_their_year

    withdrawals_are_final =
      tx.keeps_rule("a withdrawn note stays as it was", rules.withdrawals_are_final(before, after))
    proved require withdrawals_are_final

    // ## Responses

    responses_are_the_employees = tx.keeps_rule(
      "only I can change my responses",
      rules.responses_are_the_employees(before, after, tx),
    )
    proved require responses_are_the_employees

    responses_keep_their_first_wording = tx.keeps_rule(
      "a response keeps the wording that it first answered",
      rules.responses_keep_their_first_wording(before, after),
    )
    proved require responses_keep_their_first_wording

    responses_answer_the_note_as_it_stands = tx.keeps_rule(
      "my words are saved with the note as it stood then",
      rules.responses_answer_the_note_as_it_stands(before, after),
    )
    proved require responses_answer_the_note_as_it_stands

    // ## Reviews

    drafts_are_own =
      tx.keeps_rule("a draft belongs to whoever wrote it", rules.drafts_are_own(before, after, tx))
    proved require drafts_are_own

    reviews_are_signed_for_good = tx.keeps_rule(
      "only my manager signs a review, and it's final",
      rules.reviews_are_signed_for_good(before, after, tx),
    )
    proved require reviews_are_signed_for_good

    reviews_hold_their_notes = tx.keeps_rule(
      "a review holds every note of its year, as it stood",
      rules.reviews_hold_their_notes(before, after),
    )
    proved require reviews_hold_their_notes

    reviews_keep_their_names = tx.keeps_rule(
      "a review keeps the names that it's signed with",
      rules.reviews_keep_their_names(before, after),
    )
    proved require reviews_keep_their_names

    reviews_keep_true_figures = tx.keeps_rule(
      "a review's figures are those of its notes",
      rules.reviews_keep_true_figures(before, after),
    )
    proved require reviews_keep_true_figures

    red_ratings_have_reasons = tx.keeps_rule(
      "a review has a reason just if its rating needs one",
      rules.red_ratings_have_reasons(before, after),
    )
    proved require red_ratings_have_reasons

    acknowledgments_are_final = tx.keeps_rule(
      "only I acknowledge my review, and it's final",
      rules.acknowledgments_are_final(before, after, tx),
    )
    proved require acknowledgments_are_final
  }
}
