// These tests break each rule in `State.rules` on purpose. The routes never do, so nothing else
// would notice if a rule were weakened or removed.

fn sample_state() -> State {
  var state = State {}
  state.finishes.put("101", Moment.epoch())
  state
}

// Returns whether the rules let this member make this edit to the sample.
fn is_allowed(user_id: Str, role: Role, make_edit: fn(edit State)) -> Bool {
  before = sample_state()
  var after = copy before, tx = saved_state.fake_tx(user_id, Moment.epoch(), role.level)
  make_edit(edit after)
  saved_state.run_rules(before, after, edit tx)
  tx.broken_rule is none
}

test "only staff change the results" {
  expect is_allowed("sam", :staff, state => state.finishes.remove("101"))
  expect not is_allowed("cy", :crew, state => state.finishes.remove("101"))
  expect not is_allowed("cy", :crew, state => state.finishes.put("102", Moment.epoch()))
}
