// What the server saves. Rows are held in memory, and each change is synced to a log on disk before
// the reply is sent.
import server/members
import server/private_rows { Private }
import server/saved_state
import server/store
import ./records { Acknowledgment, Note, Response, Review, ReviewDraft }
import ./roles { Role }
import ./rules

// A form shows the message that follows each `where`.
pub type UserName = Text
  where not it.is_blank() and it.char_count() <= 100, "Enter a name of up to 100 characters."

pub data ManagerIndexes { manager: store.Index<Text> }

pub ManagerIndexes is store.Indexes<Text, Text> {
  fn add_keys(edit self, _employee_id: Text, manager_id: Text) { @manager.add(manager_id) }
}

// Someone's request to be a manager. Its key says all that there is to it.
pub data Request {}
pub data RequestIndexes { manager: store.Index<Text> }

pub RequestIndexes is store.Indexes<(Text, Text), Request> {
  fn add_keys(edit self, key: (Text, Text), _request: Request) { @manager.add(key.1) }
}

pub type State {
  // By user id. People may share a name, so show the address too wherever a mix-up would hurt.
  pub names: store.Table<Text, UserName> = store.Table(),

  // The name that each person joined under, once they've changed it. Older reviews go by these.
  pub joined_as: store.Table<Text, UserName> = store.Table(),

  // Email addresses in lower case, by user id. A query can't read them from the accounts.
  pub addresses: store.Table<Text, Text> = store.Table(),

  // By the employee's address, since they may not have joined yet, and the manager's id.
  pub requests: store.Table<(Text, Text), Request, store.InMemory, RequestIndexes> = store.Table(),

  // The id of each employee's manager, by the employee's id.
  pub managers: store.Table<Text, Text, store.InMemory, ManagerIndexes> = store.Table(),

  // A notebook's rows belong to its employee, and each key is their id and then the row's. A
  // response has the same key as its note, and an acknowledgment the same as its review.
  pub notes: store.Table<(Text, Text), Private<Note>> = store.Table(),
  pub responses: store.Table<(Text, Text), Private<Response>> = store.Table(),
  pub reviews: store.Table<(Text, Text), Private<Review>> = store.Table(),
  pub acknowledgments: store.Table<(Text, Text), Private<Acknowledgment>> = store.Table(),

  // A draft belongs to its manager. The key is their id, the employee's id and the year.
  pub drafts: store.Table<(Text, Text, Int), Private<ReviewDraft>> = store.Table(),
}

pub State is store.Tables

pub fn State.add_person(edit self, id: Str, name: UserName, address: Str) {
  @names.put(id, name)
  @addresses.put(id, address.lower_ascii())
}

pub fn State.address_of(self, user_id: Str) -> Text {
  @addresses.get(user_id) else panic("every account is added with its address")
}

pub fn State.has_asked(self, manager_id: Str, employee_id: Str) -> Bool {
  // The rules and the code both call this, so only this claim would notice a mistake in it.
  claim result
    == (@addresses.row(employee_id) is some(saved)
      and @requests.row((saved, manager_id)) is not none)

  @addresses.get(employee_id) is some(address) and @requests.has((address, manager_id))
}

pub fn State.manages(self, manager_id: Str, employee_id: Str) -> Bool {
  // The rules and the code both call this, so only this claim would notice a mistake in it.
  claim result == (@managers.row(employee_id) is some(saved) and saved == manager_id)

  @managers.get(employee_id) == manager_id
}

pub const database = saved_state.Database<State>.new()

// Users sign in with an email address that they've shown is theirs. Their session is in a cookie.
pub const store_options: saved_state.Options = saved_state.Options {
  members: members.Options {
    token_transport: :cookie,
    names: :confirmed_emails,
    // So that an admin who leaves can be removed by another. Any admin can then demote or disable
    // the rest, so say that in your README.
    top_role: Role.admin.rank(),
  },
}

pub State is saved_state.Stored {
  keeps_members = true
  keeps_jobs = true
  staff_role = Role.staff.rank()  // The lowest rank for an export that takes `Staff`.

  // This runs after every change, and nothing is saved if a rule is broken. Each `proved require`
  // has `stet prove` show that no mutation can break that rule.
  fn rules(before: State, after: State, edit tx: saved_state.Tx) {
    // A new table won't compile until it's listed here. Give it a rule in rules.stet.
    State {
      names: _,
      joined_as: _,
      addresses: _,
      requests: _,
      managers: _,
      notes: _,
      responses: _,
      reviews: _,
      acknowledgments: _,
      drafts: _,
    } = after

    own_accounts = rules.accounts_are_own(before, after, tx)
    tx.guard_rule("only staff can set someone else's name or address", own_accounts)

    own_names = rules.names_are_own_once_joined(before, after, tx)
    tx.guard_rule("once I've joined, nobody but me changes my name", own_names)

    first_names = rules.names_on_joining_are_kept(before, after, tx)
    tx.guard_rule("the name that I joined under is kept for good", first_names)

    invited = rules.accounts_are_added_by_staff(before, after, tx)
    tx.guard_rule("only staff add an account", invited)

    fixed_addresses = rules.addresses_are_fixed(before, after, tx)
    tx.guard_rule("an account keeps the address that it began with", fixed_addresses)

    ascii_invitations = rules.invitations_are_to_ascii(before, after, tx)
    tx.guard_rule("nobody is invited at an address outside ASCII", ascii_invitations)

    ascii_managers = rules.new_managers_are_from_ascii(before, after)
    kept_ascii =
      tx.keeps_rule("nobody asks or is accepted from an address outside ASCII", ascii_managers)
    proved require kept_ascii

    own_requests = rules.requests_are_own(before, after, tx)
    kept_requests = tx.keeps_rule("nobody asks or declines for someone else", own_requests)
    proved require kept_requests

    accepted = rules.managers_are_accepted(before, after, tx)
    kept_accepted = tx.keeps_rule("my manager asked, I accepted, and it isn't me", accepted)
    proved require kept_accepted

    not_dropped = rules.managers_are_not_dropped(before, after, tx)
    kept_managers = tx.keeps_rule("my manager steps down, or other staff remove them", not_dropped)
    proved require kept_managers

    own_notes = rules.notes_are_the_managers(before, after, tx)
    kept_notes = tx.keeps_rule("only my manager changes notes, and only their own", own_notes)
    proved require kept_notes

    true_dates = rules.marks_are_dated_truly(before, after, tx)
    kept_dates = tx.keeps_rule("a note says when its date or mark was last set", true_dates)
    proved require kept_dates

    recent_dates = rules.dates_are_from_this_year_or_last(before, after)
    kept_years = tx.keeps_rule("a note is only given a date from this year or last", recent_dates)
    proved require kept_years

    shown_edits = rules.edits_are_shown(before, after)
    kept_edits = tx.keeps_rule("an edited note says so", shown_edits)
    proved require kept_edits

    dated_edits = rules.edits_are_dated_truly(before, after, tx)
    kept_edit_days = tx.keeps_rule("a note says on which day it was last edited", dated_edits)
    proved require kept_edit_days

    first_days = rules.notes_keep_their_first_day(before, after, tx)
    kept_first_days = tx.keeps_rule("a note keeps the day that it was first written", first_days)
    proved require kept_first_days

    originals = rules.originals_are_kept(before, after, tx)
    kept_originals = tx.keeps_rule("a note that's changed late keeps its original", originals)
    proved require kept_originals

    in_year = rules.notes_stay_in_their_year(before, after, tx)
    kept_in_year =
      tx.keeps_rule("a note stays in its year once it's answered or a week old", in_year)
    proved require kept_in_year

    final_withdrawals = rules.withdrawals_are_final(before, after)
    kept_withdrawn = tx.keeps_rule("a withdrawn note stays as it was", final_withdrawals)
    proved require kept_withdrawn

    own_responses = rules.responses_are_the_employees(before, after, tx)
    kept_responses = tx.keeps_rule("only I can change my responses", own_responses)
    proved require kept_responses

    answered_stay = rules.answered_notes_stay(before, after)
    kept_answered = tx.keeps_rule("a response keeps the note that it answered", answered_stay)
    proved require kept_answered

    up_to_date = rules.responses_answer_the_note_as_it_stands(before, after)
    kept_wording = tx.keeps_rule("my words are saved with the note as it stood then", up_to_date)
    proved require kept_wording

    own_drafts = rules.drafts_are_own(before, after, tx)
    kept_drafts = tx.keeps_rule("a draft belongs to whoever wrote it", own_drafts)
    proved require kept_drafts

    final_reviews = rules.reviews_are_signed_for_good(before, after, tx)
    kept_reviews = tx.keeps_rule("only my manager signs a review, and it's final", final_reviews)
    proved require kept_reviews

    complete = rules.reviews_hold_their_notes(before, after)
    kept_complete = tx.keeps_rule("a review holds every note of its year, as it stood", complete)
    proved require kept_complete

    true_names = rules.reviews_keep_their_names(before, after)
    kept_names = tx.keeps_rule("a review keeps the names that it's signed with", true_names)
    proved require kept_names

    true_figures = rules.reviews_keep_true_figures(before, after)
    kept_figures = tx.keeps_rule("a review's figures are those of its notes", true_figures)
    proved require kept_figures

    has_reasons = rules.red_ratings_have_reasons(before, after)
    kept_reasons = tx.keeps_rule("a review has a reason just if its rating needs one", has_reasons)
    proved require kept_reasons

    final_comments = rules.acknowledgments_are_final(before, after, tx)
    kept_comments = tx.keeps_rule("only I acknowledge my review, and it's final", final_comments)
    proved require kept_comments
  }
}
