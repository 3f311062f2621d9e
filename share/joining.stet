// Whether people can create their own accounts. If not, staff have to invite each of them.
// `rules.accounts_are_added_by_staff` insists on that too.
pub const anyone_may_join = false
