// Counting a file's days. A day is a midnight, and goes to wherever the file spent that night. A
// night that it lay closed isn't counted at all.
import ./journey
import ./journey { Act, Day, Journey }

// `transit` takes in the way to everyone.
pub type Spot = desk(officer: Text) | way_to(recipient: Text) | transit

// The days from one move to the next, or to today. `officer` has the file, or is to receive it.
pub data Leg { officer: Text, is_in_transit: Bool, days: Int }

pub fn Leg.spot(self) -> Spot {
  if @is_in_transit { :way_to(@officer) } else { :desk(@officer) }
}

pub fn Leg.is_at(self, spot: Spot) -> Bool {
  if spot is :transit { @is_in_transit } else { @spot() == spot }
}

// `desks` has each officer's days, in the order that the file first reached them. `ways` divides
// the days in transit by recipient, in the order that it was first sent to them.
pub data Tally { desks: Map<Text, Int> = Map(), ways: Map<Text, Int> = Map(), transit: Int = 0 }

pub fn Tally.days_with(self, officer: Str) -> Int { @desks.get(officer) else 0 }
pub fn Tally.days_on_way_to(self, recipient: Str) -> Int { @ways.get(recipient) else 0 }

pub fn Tally.add(edit self, leg: Leg) {
  if leg.is_in_transit {
    @ways[leg.officer] = @days_on_way_to(leg.officer) + leg.days
    @transit += leg.days
  } else {
    @desks[leg.officer] = @days_with(leg.officer) + leg.days
  }
}

pub fn age(journey: Journey, today: Day) -> Int {
  claim result >= 0
  claim if journey.place() != :closed and today >= journey.latest().day {
    result == today - journey.moves[0].day - nights_closed(journey)
  }

  // A closed file's age stands still, whatever the date. And a clock that's set back doesn't make a
  // file younger than it was at its latest move.
  claim if journey.place() == :closed or today < journey.latest().day {
    result == journey.latest().day - journey.moves[0].day - nights_closed(journey)
  }

  last_day(journey, today) - journey.moves[0].day - days_closed(journey)
}

// The days that a file lay closed before its reopenings, added together.
pub fn days_closed(journey: Journey) -> Int {
  claim result == nights_closed(journey)

  var total = 0
  for index in 1..journey.moves.size {
    invariant total == nights_closed_before(index - 1, journey)

    (previous, move) = (journey.moves[index - 1], journey.moves[index])
    if previous.act is :closed { total += move.day - previous.day }
  }

  total
}

// A closed file doesn't age.
fn last_day(journey: Journey, today: Day) -> Day {
  latest = journey.latest()
  if latest.act is :closed { latest.day } else { max(today, latest.day) }
}

// The leg that begins with the move at `index`. A sending that's taken back leaves the days in
// between on the desk that it was made from. The leg after a closing has no days, however long.
pub fn leg_after(journey: Journey, index: Int, today: Day) -> Leg {
  move = journey.moves[index]
  next = journey.moves.get(index + 1)
  end = next?.day else last_day(journey, today)
  days = if move.act is :closed { 0 } else { end - move.day }
  if move.act is :sent(to, _) and next?.act != :taken_back {
    Leg { officer: to, is_in_transit: true, days }
  } else {
    Leg { officer: move.by, is_in_transit: false, days }
  }
}

pub fn tally(journey: Journey, today: Day) -> Tally {
  // The days at desks and in transit add up to the file's age.
  claim result.desks.values().sum() + result.transit == age(journey, today)

  // An officer has the days of all of the file's visits to them, and no others.
  claim every officer: Text {
    result.days_with(officer) == days_at(:desk(officer), journey, today)
  }

  claim result.transit == days_at(:transit, journey, today)

  // The days on the way to each person add up to those in transit.
  claim result.ways.values().sum() == result.transit
  claim every recipient: Text {
    result.days_on_way_to(recipient) == days_at(:way_to(recipient), journey, today)
  }

  var total = Tally {}
  for index in 0..journey.moves.size {
    invariant total.desks.values().sum() + total.transit == age_at(index, journey, today)
    invariant every officer: Text {
      total.days_with(officer) == days_in_first(index, :desk(officer), journey, today)
    }

    invariant total.transit == days_in_first(index, :transit, journey, today)
    invariant total.ways.values().sum() == total.transit
    invariant every recipient: Text {
      total.days_on_way_to(recipient) == days_in_first(index, :way_to(recipient), journey, today)
    }

    total.add(leg_after(journey, index, today))
  }

  total
}

// Joins the legs that follow each other in one spot. Each that's at a desk is then one visit.
pub fn stays(journey: Journey, today: Day) -> List<Leg> {
  claim every spot: Spot { days_among(result, spot) == days_at(spot, journey, today) }

  // They make up the file's age, and no visit is split in two.
  claim result.size >= 1 and result.sum(stay => stay.days) == age(journey, today)
  claim every stay in result { stay.days >= 0 }
  claim every i in 1..result.size { result[i].spot() != result[i - 1].spot() }

  var joined = List<Leg>()
  for index in 0..journey.moves.size {
    invariant every spot: Spot {
      days_among(joined, spot) == days_in_first(index, spot, journey, today)
    }

    invariant joined.is_empty() == (index == 0)
    invariant joined.sum(stay => stay.days) == age_at(index, journey, today)
    invariant every stay in joined { stay.days >= 0 }
    invariant every i in 1..joined.size { joined[i].spot() != joined[i - 1].spot() }

    leg = leg_after(journey, index, today)
    if joined.last() is some(last) and last.spot() == leg.spot() {
      joined[joined.size - 1].days += leg.days
    } else {
      joined.push(leg)
    }
  }

  joined
}

// The days of each of a file's visits to an officer, earliest first.
pub fn visits(all_stays: [Leg], officer: Str) -> List<Int> {
  claim result.sum() == days_among(all_stays, :desk(officer))
  claim result.size == all_stays.count(stay => stay.is_at(:desk(officer)))

  all_stays.filter(stay => stay.is_at(:desk(officer))).map(stay => stay.days)
}

// ## For proofs

// The proofs below say what this is without going by `leg_after`: it starts at 0, and they give the
// effect of each night and each move.
pub spec fn days_at(spot: Spot, journey: Journey, today: Day) -> Int {
  days_in_first(journey.moves.size, spot, journey, today)
}

pub spec fn days_among(all_stays: [Leg], spot: Spot) -> Int {
  all_stays.sum(stay => if stay.is_at(spot) { stay.days } else { 0 })
}

// The days at a spot in the first `count` legs.
pub spec fn days_in_first(count: Int, spot: Spot, journey: Journey, today: Day) -> Int {
  claim result >= 0

  if count <= 0 or count > journey.moves.size { return 0 }
  leg = leg_after(journey, count - 1, today)
  days_in_first(count - 1, spot, journey, today) + if leg.is_at(spot) { leg.days } else { 0 }
}

// The nights from each closing to the move that came after it.
pub spec fn nights_closed(journey: Journey) -> Int {
  nights_closed_before(journey.moves.size - 1, journey)
}

// Those before the move at `index`.
spec fn nights_closed_before(index: Int, journey: Journey) -> Int {
  claim result >= 0
  claim if journey.moves.get(index) is some(move) { result <= move.day - journey.moves[0].day }

  if index <= 0 or index >= journey.moves.size { return 0 }
  (previous, move) = (journey.moves[index - 1], journey.moves[index])
  nights_closed_before(index - 1, journey)
    + if previous.act is :closed { move.day - previous.day } else { 0 }
}

// The file's age when it made the move at `index`, or today if that's still to come.
spec fn age_at(index: Int, journey: Journey, today: Day) -> Int {
  move = journey.moves.get(index) else return age(journey, today)
  move.day - journey.moves[0].day - nights_closed_before(index, journey)
}

// Later moves and later dates leave all but the last leg as they were.
proof fn past_is_settled(
  count: Int,
  spot: Spot,
  was: Journey,
  then: Day,
  now: Journey,
  today: Day,
) {
  require 0 <= count < was.moves.size <= now.moves.size
  require every i in 0..was.moves.size { now.moves[i] == was.moves[i] }
  claim days_in_first(count, spot, now, today) == days_in_first(count, spot, was, then)
  claim nights_closed_before(count, now) == nights_closed_before(count, was)

  if count > 0 { past_is_settled(count - 1, spot, was, then, now, today) }
}

pub proof fn a_new_file_has_no_days(spot: Spot, by: Text, at: Moment, today: Day) {
  claim days_at(spot, journey.begin(by, at, today), today) == 0
}

// Each night adds a day for the officer who holds the file, or for transit and its recipient if
// it's on its way. It leaves all the others as they were, and adds nothing for a closed file.
pub proof fn each_night_counts_where_the_file_is(
  journey: Journey,
  spot: Spot,
  today: Day,
  tomorrow: Day,
) {
  require tomorrow == today + 1

  spec is_there = match journey.place() {
    :on_desk(holder) => spot == :desk(holder)
    :in_transit(_, recipient) => spot == :transit or spot == :way_to(recipient)
    :closed => false
  }

  // A night before the latest move, which comes again if the clock is set back, isn't counted
  // twice.
  claim days_at(spot, journey, tomorrow)
    == days_at(spot, journey, today)
      + if is_there and today >= journey.latest().day { 1 } else { 0 }

  past_is_settled(journey.moves.size - 1, spot, journey, today, journey, tomorrow)
}

// No move lowers anyone's days with a file, whoever makes it.
pub proof fn no_move_resets_a_clock(
  journey: Journey,
  officer: Text,
  act: Act,
  by: Text,
  at: Moment,
  today: Day,
) {
  claim days_at(:desk(officer), journey.then(act, by, at, today), today)
    >= days_at(:desk(officer), journey, today)

  each_move_changes_just_this(journey, :desk(officer), act, by, at, today)
}

// Taking a file back moves the nights since it was sent from transit and its recipient to its
// sender. No other figure changes, and no other move changes any.
pub proof fn each_move_changes_just_this(
  journey: Journey,
  spot: Spot,
  act: Act,
  by: Text,
  at: Moment,
  today: Day,
) {
  spec nights = max(0, today - journey.latest().day)
  spec gain = match journey.place() {
    :in_transit(sender, _) if act == :taken_back and spot == :desk(sender) => nights
    :in_transit(_, _) if act == :taken_back and spot == :transit => -nights
    :in_transit(_, recipient) if act == :taken_back and spot == :way_to(recipient) => -nights
    else => 0
  }

  claim days_at(spot, journey.then(act, by, at, today), today)
    == days_at(spot, journey, today) + gain
  claim age(journey.then(act, by, at, today), today) == age(journey, today)

  past_is_settled(
    journey.moves.size - 1,
    spot,
    journey,
    today,
    journey.then(act, by, at, today),
    today,
  )
}

// Its days with each officer and in transit stand still too.
pub proof fn a_closed_file_stands_still(journey: Journey, spot: Spot, today: Day, later: Day) {
  require journey.place() == :closed
  claim age(journey, later) == age(journey, today)
  claim days_at(spot, journey, later) == days_at(spot, journey, today)

  past_is_settled(journey.moves.size - 1, spot, journey, today, journey, later)
}

// However long it lay closed, and whoever reopens it, it goes on from where it stopped.
pub proof fn reopening_costs_nobody_a_day(
  journey: Journey,
  spot: Spot,
  closed_on: Day,
  by: Text,
  at: Moment,
  today: Day,
) {
  require journey.place() == :closed

  spec reopened = journey.then(:reopened, by, at, today)
  claim days_at(spot, reopened, today) == days_at(spot, journey, closed_on)
  claim age(reopened, today) == age(journey, closed_on)

  each_move_changes_just_this(journey, spot, :reopened, by, at, today)
  a_closed_file_stands_still(journey, spot, closed_on, today)
}
