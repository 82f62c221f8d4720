import ./journey { journey_of, to }

test "repeat visits are added together" {
  trip = journey_of([
    (1, "meena", to("asha")),
    (3, "asha", :received),
    (8, "asha", to("ravi")),
    (8, "ravi", :received),
    (12, "ravi", to("asha")),
    (13, "asha", :received),
  ])

  total = tally(trip, 20)
  expect total.desks.keys() == ["meena", "asha", "ravi"] and total.desks.values() == [1, 12, 4]
  expect total.transit == 3 and age(trip, 20) == 20
  expect visits(stays(trip, 20), "asha") == [5, 7]
}

test "a file that's taken back counts as never having left" {
  expect tally(journey_of([(2, "meena", to("asha"))]), 9).transit == 7

  trip = journey_of([(2, "meena", to("asha")), (9, "meena", :taken_back)])
  expect tally(trip, 10).days_with("meena") == 10 and tally(trip, 10).transit == 0
  expect visits(stays(trip, 10), "meena") == [10]
}

test "closing stops a file's age, and reopening goes on from there" {
  expect age(journey_of([(4, "meena", :closed)]), 100) == 4
  reopened = journey_of([(4, "meena", :closed), (704, "tom", :reopened)])
  expect tally(reopened, 706).desks.values() == [4, 2] and age(reopened, 706) == 6
  expect days_closed(reopened) == 700
}

test "a visit goes on if the clerk who closed a file reopens it" {
  reopened = journey_of([(4, "meena", :closed), (30, "meena", :reopened)])
  expect visits(stays(reopened, 32), "meena") == [6]
}

test "a clock that's set back gives nobody fewer than 0 days" {
  trip = journey_of([(5, "meena", to("asha")), (2, "asha", :received)])
  expect tally(trip, 1).desks.values() == [5, 0] and age(trip, 1) == 5
}

// ## Against a clerk who walks round each night

type Who = meena | asha | ravi
type Event = night | send(Who) | receive | take_back | close | reopen(Who) | take_over(Who)

// Where the paper is, and a chalk mark for each night. Nights away are kept aside until it's known
// whether the file arrived.
data Watchman {
  desk: Text = "meena",
  bound_for: Text? = none,
  is_closed: Bool = false,
  marks: List<Text> = [],
  nights_away: Int = 0,
  nights_closed: Int = 0,
}

fn Watchman.settle(edit self, name: Str) {
  @marks.grow_by(@nights_away, Text(name))
  @nights_away = 0
  @bound_for = none
}

// Returns the move to record, if the event is possible.
fn Watchman.sees(edit self, event: Event) -> Act? {
  is_held = @bound_for is none and not @is_closed
  match event {
    :night => if is_held { @marks.push(@desk) } else { @nights_away += 1 }
    :send(who) if is_held and who.name != @desk => {
      @bound_for = who.name
      return to(who.name)
    }
    :receive if @bound_for is some(recipient) => {
      @desk = recipient
      @settle("to {@desk}")
      return :received
    }
    :take_back if @bound_for is not none => {
      @settle(copy @desk)
      return :taken_back
    }
    :take_over(who) if not @is_closed => {
      from = copy (@bound_for else @desk)
      @settle("to {from}")
      @desk = who.name
      return :taken_over(from)
    }
    :close if is_held => {
      @is_closed = true
      return :closed
    }
    :reopen(who) if @is_closed => {
      @nights_closed += replace(edit @nights_away, 0)
      @is_closed = false
      @desk = who.name
      return :reopened
    }
    else => {}
  }

  none
}

test "the days match a count that's made night by night" (events: List<Event>) {
  var watchman = Watchman {}, trip = journey_of([]), today: Day = 0
  for event in events {
    if event is :night { today += 1 }
    if watchman.sees(event) is some(act) {
      trip = trip.then(act, watchman.desk, Moment.epoch(), today)
    }
  }

  if copy watchman.bound_for is some(recipient) { watchman.settle("to {recipient}") }
  total = tally(trip, today)
  expect age(trip, today) == watchman.marks.size and days_closed(trip) == watchman.nights_closed
  expect total.transit == watchman.marks.count(mark => mark.starts_with("to "))
  for who in Who.all {
    expect total.days_with(who.name) == watchman.marks.count(mark => mark == who.name)
    expect total.days_on_way_to(who.name) == watchman.marks.count(mark => mark == "to {who.name}")
    expect visits(stays(trip, today), who.name).sum() == total.days_with(who.name)
  }
}
