// These tests break each rule in `State.rules` on purpose. The mutations never do, so nothing else
// would notice if a rule were weakened or removed.
import ./journey { Act, Day, Move }

const now = Moment.epoch()
const accounts_rule = "someone has left just when their account is disabled or gone"

fn named(name: Str, has_left: Bool = false) -> Person {
  Person { plate: Nameplate { name, post: "" }, has_left }
}

// A file that the clerk opened, and that has then made these moves.
fn file_after(moves: [(Str, Act)]) -> File {
  cover = Cover { number: "1", subject: "Lake View", applicant: "", kind: :layout }
  var file = File { cover, journey: journey.begin("clerk", now, 0) }
  for (by, act) in moves { file.journey = file.journey.then(act, by, now, 0) }
  file
}

fn india() -> Zone {
  zone.parse_posix("IST-5:30") else panic("that's a valid rule")
}

// The file "held" is on Ann's desk, and "sent" is on its way from Ann to Bo. "stranded" is on the
// desk of someone who has left, and "half" is on its way from them to Bo. It's day 0, and Cy is
// standing in for someone who has been on leave since day -2, and is back on day 3. "waiting" is on
// their desk, "coming" is on its way to them, and they have sent "going".
fn sample() -> State {
  var office = State {}
  office.zone.insert(zone_key, india())
  for id in ["clerk", "ann", "bo", "cy", "away"] { office.people.insert(id, named(id)) }
  office.people.insert("gone", named("gone", has_left: true))
  put_leave(edit office, "away", -2, 3, "cy")
  add_file(edit office, "held", [("clerk", to("ann")), ("ann", :received)])
  correct(edit office, "held", "clerk", cover => { cover.applicant = "S. Rao" })
  office.notes.insert(("held", 1), Private<Note>("held", "Urgent."))
  add_file(edit office, "sent", [("clerk", to("ann")), ("ann", :received), ("ann", to("bo"))])
  add_file(edit office, "stranded", [("clerk", to("gone")), ("gone", :received)])
  add_file(edit office, "half", [("clerk", to("gone")), ("gone", :received), ("gone", to("bo"))])
  add_file(edit office, "closed", [("clerk", :closed)])
  add_file(edit office, "waiting", [("clerk", to("away")), ("away", :received)])
  add_file(edit office, "coming", [("clerk", to("away"))])
  add_file(edit office, "going", [("clerk", to("away")), ("away", :received), ("away", to("bo"))])
  office
}

// In place of any that they had.
fn put_leave(edit office: State, id: Str, first: Day, back: Day, stand_in: Str) {
  office.leaves.put(id, Leaves { all: [Leave { first, back, stand_in }] })
}

fn add_file(edit office: State, id: Str, moves: [(Str, Act)]) {
  var file = file_after(moves)
  file.cover.number = id
  office.files.insert(id, file)
}

// Changes a cover, and records that as it should be.
fn correct(edit office: State, id: Str, by: Str, make_edit: fn(edit Cover)) {
  var file = office.files.get(id) else panic("it's in the sample")
  was = copy file.cover
  make_edit(edit file.cover)
  move_count = file.journey.moves.size
  file.corrections.push(Correction { was, now: file.cover, move_count, by, at: now, day: 0 })
  office.files.put(id, file)
}

fn to(recipient: Str) -> Act { :sent(recipient, :comments) }

// Returns the name of the rule that this edit breaks, or "" if it's allowed.
fn broken_by(user_id: Str, role: Role = :officer, make_edit: fn(edit State)) -> Text {
  before = sample()
  var after = copy before, tx = saved_state.fake_tx(user_id, now, role.rank)
  make_edit(edit after)
  broken_in_sample(before, after, edit tx)
}

// The sample's people have no accounts, since a test can't choose an account's id. So a change that
// keeps all of the other rules breaks the last one, which has an office of its own below.
fn broken_in_sample(before: State, after: State, edit tx: saved_state.Tx) -> Text {
  saved_state.run_rules(before, after, edit tx)
  broken: Text = "{(tx.broken_rule else panic("nobody here has an account")).text()}"
  if broken == accounts_rule { "" } else { broken }
}

fn add_move(edit office: State, file_id: Str, by: Str, act: Act, at: Moment = now) {
  _ = office.files.update(file_id, file => { file.journey = file.journey.then(act, by, at, 0) })
}

fn broken_by_move(user_id: Str, role: Role, file_id: Str, act: Act) -> Text {
  broken_by(user_id, role, office => add_move(edit office, file_id, user_id, act))
}

test "only a director changes who works here" {
  rule = "only a director changes who works here"
  expect broken_by(each("ann", "bo"), :clerk, office => office.people.put("ann", named("A")))
    == rule
  expect broken_by("bo", :clerk, office => office.people.put("di", named("Di"))) == rule
  expect broken_by("bo", :director, office => office.people.put("ann", named("A"))) == ""
}

test "nobody joins by themselves" {
  expect broken_by("di", each(:officer, :clerk), office => office.people.put("di", named("Di")))
    == "only a director changes who works here"
}

test "nobody's name is removed" {
  expect broken_by("bo", :director, office => office.people.remove("ann"))
    == "nobody's name is removed"
}

test "only a registry clerk opens a file" {
  (rule, file) = ("only a registry clerk opens a file", file_after([]))
  expect broken_by("clerk", :clerk, office => office.files.put("new", file)) == ""
  expect broken_by("clerk", each(:officer, :director), office => office.files.put("new", file))
    == rule
  expect broken_by_move("clerk", :clerk, "held", :opened) == rule
}

test "a file's history is only added to" {
  rule = "a file's history is only added to"
  expect broken_by("clerk", :clerk, office => office.files.remove("held")) == rule
  expect broken_by("clerk", :clerk, office => office.files.put("held", file_after([]))) == rule

  rewritten = file_after([("clerk", to("bo")), ("bo", :received)])
  expect broken_by("clerk", :clerk, office => office.files.put(each("held", "new"), rewritten))
    == rule
}

test "a move has its maker's name and its own time" {
  rule = "a move has its maker's name and its own time"
  expect broken_by("bo", office => add_move(edit office, "sent", "cy", :received)) == rule
  expect broken_by("bo", office => add_move(edit office, "sent", "bo", :received, now - 24h))
    == rule
}

// Whether the rules let the clerk save this date at this time, with a new file and with a move.
fn allows_date(day: Day, at: Moment, last_moved: Day = 0) -> (Bool, Bool) {
  var before = sample()
  var dated = File { ..file_after([]), journey: journey.begin("clerk", now, last_moved) }
  dated.cover.number = "dated"
  before.files.put("dated", dated)

  allows = [Text("new"), "dated"].map(id => {
    var after = copy before, tx = saved_state.fake_tx("clerk", at, Role.clerk.rank)
    earlier = before.files.get(id)?.journey.moves else []
    move = Move { act: if id == "new" { :opened } else { :closed }, by: "clerk", at, day }
    var file = File { ..file_after([]), journey: Journey { moves: earlier + [move] } }
    file.cover.number = id
    after.files.put(id, file)
    broken = broken_in_sample(before, after, edit tx)
    expect broken is "" | "a move has the date that it's made on, in the office's time zone"
    broken == ""
  })

  (allows[0], allows[1])
}

test "a move has the date that it's made on, in the office's time zone" {
  // India's day 10 begins at 18:30 on UTC's day 9.
  (midnight, day) = (now + 24h * 9 + 18h + 30m, each(8..=11))
  expect allows_date(day, midnight - 1ms) == (day == 9, day == 9)
  expect allows_date(day, midnight) == (day == 10, day == 10)
}

test "if the clock has been set back, a move has just the date of the one before" {
  expect allows_date(20, now + 24h * 10, last_moved: 20) == (false, true)
  expect allows_date(21, now + 24h * 10, last_moved: 20) == (false, false)
}

test "only its holder sends a file" {
  rule = "only its holder sends a file"
  expect broken_by_move("ann", :officer, "held", to("cy")) == ""
  expect broken_by_move("bo", each(Role.all), "held", to("cy")) == rule
  expect broken_by_move(each("ann", "bo"), :officer, "sent", to("cy")) == rule
}

test "a file is sent to someone else who works here" {
  expect broken_by_move("ann", :officer, "held", to(each("ann", "gone", "nobody")))
    == "a file is sent to someone else who works here"
}

test "nothing is sent to someone on leave" {
  expect broken_by_move("ann", :officer, "held", to("away"))
    == "nothing is sent to someone on leave"
}

test "only its recipient receives a file" {
  rule = "only its recipient receives a file"
  expect broken_by_move("bo", :officer, "sent", :received) == ""
  expect broken_by_move(each("ann", "cy"), each(Role.all), each("held", "sent"), :received) == rule
}

test "only its sender takes a file back, before it's received" {
  rule = "only its sender takes a file back, before it's received"
  expect broken_by_move("ann", :officer, "sent", :taken_back) == ""
  expect broken_by_move(each("bo", "clerk"), each(Role.all), each("held", "sent"), :taken_back)
    == rule
}

test "only a registry clerk closes a file, from their own desk" {
  rule = "only a registry clerk closes a file, from their own desk"
  expect broken_by_move("ann", :clerk, "held", :closed) == ""
  expect broken_by_move("ann", each(:officer, :director), "held", :closed) == rule
  expect broken_by_move("clerk", :clerk, each("held", "sent", "closed"), :closed) == rule
}

test "only a registry clerk reopens a closed file" {
  rule = "only a registry clerk reopens a closed file"
  expect broken_by_move("cy", :clerk, "closed", :reopened) == ""
  expect broken_by_move("cy", each(:officer, :director), "closed", :reopened) == rule
  expect broken_by_move("cy", :clerk, each("held", "sent"), :reopened) == rule
}

test "only a registry clerk recovers a file, from those who have left" {
  rule = "only a registry clerk recovers a file, from those who have left"
  expect broken_by_move("cy", :clerk, "stranded", :recovered) == ""
  expect broken_by_move("cy", each(:officer, :director), "stranded", :recovered) == rule
  expect broken_by_move("cy", :clerk, each("held", "sent", "half", "closed"), :recovered) == rule
}

test "only that day's stand-in takes a file over, from whoever it was waiting on" {
  rule = "only that day's stand-in takes a file over, from whoever it was waiting on"
  file = each("waiting", "coming")
  expect broken_by_move("cy", :officer, file, :taken_over("away")) == ""
  expect broken_by_move("cy", :officer, file, :taken_over("clerk")) == rule
  expect broken_by_move("bo", each(Role.all), file, :taken_over("away")) == rule
  expect broken_by_move("cy", :officer, each("going", "held", "closed"), :taken_over("away"))
    == rule

  var before = sample(), tx = saved_state.fake_tx("cy", now, Role.officer.rank)
  (first, back) = each((-2, 0), (1, 3))
  put_leave(edit before, "away", first, back, "cy")
  var after = copy before
  add_move(edit after, file, "cy", :taken_over("away"))
  expect broken_in_sample(before, after, edit tx) == rule
}

test "a note is written as its file is sent, and never changed" {
  rule = "a note is written as its file is sent, and never changed"
  note = Private<Note>("held", "See page 4.")
  expect broken_by("ann", office => {
    add_move(edit office, "held", "ann", to("bo"))
    office.notes.put(("held", 3), note)
  }) == ""

  expect broken_by("ann", office => office.notes.put(("held", each(0, 1, 3)), note)) == rule
  expect broken_by("clerk", :clerk, office => office.notes.remove(("held", 1))) == rule
}

test "only a registry clerk writes on a cover" {
  role = each(Role.all)
  broken = broken_by("ann", role, office => {
    correct(edit office, "held", "ann", cover => { cover.subject = "Something else" })
  })

  expect broken == if role is :clerk { "" } else { "only a registry clerk writes on a cover" }
}

test "a correction is never changed or removed" {
  rule = "a correction is never changed or removed"
  expect broken_by("clerk", :clerk, office => {
    _ = office.files.update("held", file => file.corrections.clear())
  }) == rule

  expect broken_by("clerk", :clerk, office => {
    correct(edit office, "held", "clerk", cover => { cover.kind = :appeal })
    _ = office.files.update("held", file => { file.corrections[0].by = "cy" })
  }) == rule
}

type Mistake = no_mistake | unrecorded | repeated | before | after | place | name | time | date

test "each change to a cover is recorded as it was made" {
  mistake = each(Mistake.all)
  broken = broken_by("clerk", :clerk, office => {
    correct(edit office, "held", "clerk", cover => { cover.subject = "Spare" })
    _ = office.files.update("held", file => match mistake {
      :no_mistake => {}
      :unrecorded => file.corrections.truncate(1)
      :repeated => file.corrections.push(copy file.corrections[1])
      :before => file.corrections[1].was.subject = "Other"
      :after => file.corrections[1].now.subject = "Other"
      :place => file.corrections[1].move_count = 1
      :name => file.corrections[1].by = "cy"
      :time => file.corrections[1].at = now - 1h
      :date => file.corrections[1].day = 1
    })
  })

  expect broken
    == if mistake is :no_mistake { "" } else { "each change to a cover is recorded as it was made" }
}

test "no correction is recorded that didn't change a cover" {
  rule = "each change to a cover is recorded as it was made"
  expect broken_by("clerk", :clerk, office => correct(edit office, "held", "clerk", _ => {}))
    == rule
  expect broken_by("clerk", :clerk, office => {
    office.files.put("new", file_after([]))
    correct(edit office, "new", "clerk", cover => { cover.subject = "Spare" })
  }) == rule
}

test "no file is given another's number" {
  (rule, number) = ("no file is given another's number", each("held", " HELD\u{200b}", "free"))
  expected: Text = if number == "free" { "" } else { rule }
  var file = file_after([])
  file.cover.number = number
  expect broken_by("clerk", :clerk, office => office.files.put("new", file)) == expected
  expect broken_by("clerk", :clerk, office => {
    correct(edit office, "sent", "clerk", cover => { cover.number = number })
  }) == expected
}

test "two files that were saved with numbers that read the same can still be moved" {
  var before = sample(), tx = saved_state.fake_tx("ann", now, Role.officer.rank)
  _ = before.files.update("sent", file => { file.cover.number = "held\u{200b}" })
  var after = copy before
  add_move(edit after, "held", "ann", to("bo"))
  expect broken_in_sample(before, after, edit tx) == ""
}

test "only a director sets the desk limit" {
  expect broken_by("bo", :director, office => { office.desk_limit = 30 }) == ""
  expect broken_by("bo", each(:officer, :clerk), office => { office.desk_limit = 30 })
    == "only a director sets the desk limit"
}

fn broken_by_leave(id: Str, first: Day, back: Day, stand_in: Str, role: Role = :director) -> Text {
  broken_by("bo", role, office => put_leave(edit office, id, first, back, stand_in))
}

test "only a director records or changes leave" {
  expect broken_by_leave("ann", 0, 5, "bo") == ""
  expect broken_by_leave(each("ann", "away"), 0, 5, "bo", role: each(:officer, :clerk))
    == "only a director records or changes leave"
}

test "whether a past night was on leave never changes" {
  rule = "whether a past night was on leave never changes"
  expect broken_by_leave("away", -2, each(0, 1, 9), "bo") == ""
  expect broken_by_leave("away", -2, -1, "cy") == rule
  expect broken_by_leave("away", each(-3, -1, 0), 3, "cy") == rule
  expect broken_by_leave("ann", -1, 5, "bo") == rule
  expect broken_by("bo", :director, office => office.leaves.remove("away")) == rule
}

test "a leave and its stand-in are for different people who work here" {
  rule = "a leave and its stand-in are for different people who work here"
  expect broken_by_leave("ann", 0, 5, each("ann", "gone", "nobody")) == rule
  expect broken_by_leave(each("gone", "nobody"), 0, 5, "bo") == rule
}

test "nobody is on leave on a day when they stand in" {
  (rule, first) = ("nobody is on leave on a day when they stand in", each(2, 3))
  expected: Text = if first == 2 { rule } else { "" }
  expect broken_by_leave("cy", first, 5, "bo") == expected
  expect broken_by_leave("ann", first, 5, "away") == expected
}

test "someone's leave ends when they're marked as having left" {
  back = each(0, 1)
  broken = broken_by("bo", :director, office => {
    office.people.put("away", named("away", has_left: true))
    if back == 0 { put_leave(edit office, "away", -2, 0, "cy") }
  })

  expect broken
    == if back == 0 { "" } else { "someone's leave ends when they're marked as having left" }
}

type Account = enabled | disabled | removed

test "someone has left just when their account is disabled or gone" {
  (account, has_left) = (each(Account.all), each(false, true))
  var before = State {}, tx = saved_state.fake_tx("boss", now, Role.director.rank)
  id = members.add_account(edit tx, "ann", members.no_password(), database).id
  before.people.insert(id, named("Ann"))
  before.zone.insert(zone_key, india())

  var after = copy before
  after.people.put(id, named("Ann", has_left))
  match account {
    :enabled => {}
    :disabled => members.disable(edit tx, id, members.allowed_by_app(), database)
    :removed => members.remove_account(edit tx, id, members.allowed_by_app(), database)
  }

  saved_state.run_rules(before, after, edit tx)
  is_in_step = has_left == (account != :enabled)
  expect tx.broken_rule.map(rule => Text("{rule.text()}"))
    == if is_in_step { none } else { Text(accounts_rule) }
}

test "no account is added without a person" {
  var tx = saved_state.fake_tx("boss", now, Role.director.rank)
  _ = members.add_account(edit tx, "ann", members.no_password(), database)
  saved_state.run_rules(State {}, State {}, edit tx)
  expect tx.broken_rule is some(rule) and "{rule.text()}" == accounts_rule
}
