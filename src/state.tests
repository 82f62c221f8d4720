// These tests break each rule in `State.rules` on purpose. The mutations never do, so nothing else
// would notice if a rule were weakened or removed.

fn is_allowed(user_id: Str, role: Role, make_edit: fn(edit State)) -> Bool {
  before = State {}
  var after = copy before, tx = saved_state.fake_tx(user_id, Moment.epoch(), role.rank)
  make_edit(edit after)
  saved_state.run_rules(before, after, edit tx)
  tx.broken_rule is none
}

test "only a director can set someone else's name" {
  expect not is_allowed("bo", :clerk, current => current.names.put("ann", "Ann"))
  expect is_allowed("bo", :director, current => current.names.put("ann", "Ann"))
}

test "only a registry clerk opens a file" {
  cover = Cover { number: "1", subject: "Lake View", applicant: "", kind: :layout }
  file = File { cover, journey: journey.begin("bo", Moment.epoch(), 0) }
  expect is_allowed("bo", :clerk, current => current.files.put("1", file))
  expect not is_allowed("bo", each(:officer, :director), current => current.files.put("1", file))
}
