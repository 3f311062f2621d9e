// These tests break each rule on purpose. The mutations never do, so nothing else would notice if a
// rule were weakened or removed.

// Mia manages Eli.
fn sample_state() -> State {
  var sample = State {}
  sample.managers.put("eli", "mia")
  sample
}

fn is_allowed(user_id: Str, role: Role = :member, make_edit: fn(edit State)) -> Bool {
  before = sample_state()
  var after = copy before, tx = saved_state.fake_tx(user_id, Moment.epoch(), role.rank())
  make_edit(edit after)
  saved_state.run_rules(before, after, edit tx)
  tx.broken_rule is none
}

test "only staff can set someone else's name" {
  expect is_allowed("ann", db => db.names.put("ann", "Ann"))
  expect not is_allowed("bo", db => db.names.put("ann", "Ann"))
  expect is_allowed("bo", :staff, db => db.names.put("ann", "Ann"))
}

test "only I can accept a manager, and it isn't me" {
  expect is_allowed("ann", db => db.managers.put("ann", "mia"))
  expect not is_allowed(each("mia", "bo"), :admin, db => db.managers.put("ann", "mia"))
  expect not is_allowed("ann", db => db.managers.put("ann", "ann"))
}
