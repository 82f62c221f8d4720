// These tests break each rule in `State.rules` on purpose. The mutations never do, so nothing else
// would notice if a rule were weakened or removed.

fn is_allowed(user_id: Str, role: Role, make_edit: fn(edit State)) -> Bool {
  var before = State {}
  before.people.insert("ann", named("Ann"))
  var after = copy before, tx = saved_state.fake_tx(user_id, Moment.epoch(), role.rank)
  make_edit(edit after)
  saved_state.run_rules(before, after, edit tx)
  tx.broken_rule is none
}

fn named(name: Str) -> Person { Person { plate: Nameplate { name, post: "" } } }

test "only a director changes who works here" {
  expect not is_allowed(each("ann", "bo"), :clerk, current => current.people.put("ann", named("A")))
  expect not is_allowed("bo", :clerk, current => current.people.put("cy", named("Cy")))
  expect is_allowed("bo", :director, current => current.people.put("ann", named("A")))
}

test "nobody's name is removed" {
  expect not is_allowed("bo", :director, current => current.people.remove("ann"))
}

test "only a registry clerk opens a file" {
  cover = Cover { number: "1", subject: "Lake View", applicant: "", kind: :layout }
  file = File { cover, journey: journey.begin("bo", Moment.epoch(), 0) }
  expect is_allowed("bo", :clerk, current => current.files.put("1", file))
  expect not is_allowed("bo", each(:officer, :director), current => current.files.put("1", file))
}
