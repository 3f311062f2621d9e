// Proves that what's hidden from a user makes no difference to what they're sent, and that a
// new name opens and rewrites nothing. Nothing calls this. secrets.tests covers the rest, by trying
// every route.
import calls { Edit }
import time { Year }
import server/backend { Now, ServerZone, User }
import server/private_rows { Private }
import ./access
import ./account { UserName }
import ./entries
import ./news { Errand, NewsItem }
import ./notebooks { Cover, NotebookYear }
import ./records { ReviewDraft }
import ./reviews { SignedReview }
import ./rules
import ./state { State }
import ./team { Glance }

// Add a case for each new query that reads a notebook.
pub type Query = cover | one_year(Year) | signed(id: Text) | glance(Year) | news | errands

pub data Call { user: User, now: Now, zone: ServerZone, employee_id: Text, query: Query }

type Reply =
  | cover(Cover)
  | one_year(NotebookYear)
  | signed(SignedReview)
  | glance(Glance)
  | news(List<NewsItem>)
  | errands(List<Errand>)

fn reply_to(db: State, call: Call) -> Reply {
  Call { user, now, zone, employee_id, query } = call
  match query {
    :cover => :cover(notebooks.cover(user, db, now, zone, employee_id))
    :one_year(year) => :one_year(notebooks.one_year(user, db, employee_id, year))
    :signed(id) => :signed(reviews.signed(user, db, zone, employee_id, id))
    :news => :news(news.latest(user, db))
    :errands => :errands(news.errands(user, db, now, zone))

    // This is one row of `team.overview`, since the proof didn't get through its list.
    :glance(year) => {
      notebook = access.open(db, user, employee_id)
      :glance(team.glance(db, notebook, year, zone.to_local(now).date))
    }
  }
}

// A refusal can give a secret away too, so those are compared as well.
type Outcome<E> = replied(Reply) | refused(E)

fn outcome<E>(answer: fn() -> Reply fails E) -> Outcome<E> {
  :replied(answer() catch refusal { return :refused(refusal) })
}

// Someone who asks for a notebook that isn't open to them gets the same answer, whatever is saved.
pub fn outsiders_learn_nothing(first: State, second: State, call: Call) -> ProofOnly<Bool>
    fails nothing {
  claim result

  (user_id, employee_id) = (call.user.id, call.employee_id)
  is_manager =
    first.managers.get(employee_id) == user_id or second.managers.get(employee_id) == user_id
  if user_id == employee_id or is_manager { return proof_only(true) }

  // These two don't ask for a notebook, but list what's in the user's own and their team's.
  if call.query is :news | :errands { return proof_only(true) }

  (one, other) = (outcome(() => reply_to(first, call)), outcome(() => reply_to(second, call)))
  proof_only(identical(one, other))
}

// Saving or changing a draft makes no difference to anyone but its author.
pub fn drafts_are_secret(
  edit db: State,
  call: Call,
  key: (Text, Text, Int),
  draft: Private<ReviewDraft>,
) -> ProofOnly<Bool> fails nothing {
  claim result

  (author_id, _, _) = key
  if call.user.id == author_id { return proof_only(true) }

  before = outcome(() => reply_to(db, call))
  db.drafts.put(key, draft)
  after = outcome(() => reply_to(db, call))
  proof_only(identical(before, after))
}

// Whatever anyone changes their name to, each notebook opens for the same people as before.
pub fn names_give_no_access(
  edit db: State,
  call: Call,
  renamer: User,
  change: Edit<UserName>,
) -> ProofOnly<Bool> fails nothing {
  claim result

  if call.query is :news | :errands { return proof_only(true) }

  before = outcome(() => reply_to(db, call))
  _ = account.change_name(renamer, edit db, change) catch _ { return proof_only(true) }
  after = outcome(() => reply_to(db, call))
  proof_only((before is :replied(_)) == (after is :replied(_)))
}

// Nor does it make any difference to what a signed review's readers are sent.
pub fn names_rewrite_no_review(
  edit db: State,
  call: Call,
  renamer: User,
  change: Edit<UserName>,
) -> ProofOnly<Bool> fails nothing {
  claim result

  Call { user, zone, employee_id, query, .. } = call
  :signed(id) = query else return proof_only(true)
  spec earlier = db
  before = reviews.signed(user, db, zone, employee_id, id) catch _ { return proof_only(true) }
  _ = account.change_name(renamer, edit db, change) catch _ { return proof_only(true) }
  after = reviews.signed(user, db, zone, employee_id, id) catch _ { return proof_only(false) }
  spec saved = rules.saved_review(db, employee_id, id) else never
  proof entries.kept_alike(earlier, db, saved.notes)
  proof entries.kept_alike(earlier, db, saved.withdrawn)
  proof_only(identical(before, after))
}
