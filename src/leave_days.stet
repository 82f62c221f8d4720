// Counting how many of each person's days with a file were on leave. That's only said, and takes
// nothing off their days.
import ./days
import ./days { Leg, Spot, Tally, leg_after }
import ./journey
import ./journey { Act, Day, Journey }
import ./state { State }

// Like `days.tally`, but with just the nights that the holder or the recipient was on leave.
pub fn tally(db: State, journey: Journey, today: Day) -> Tally {
  claim every who: Text {
    result.days_with(who) == on_leave_at(db, :desk(who), journey, today)
      and result.days_on_way_to(who) == on_leave_at(db, :way_to(who), journey, today)
  }

  var total = Tally {}
  for index, move in journey.moves {
    invariant every who: Text {
      total.days_with(who) == on_leave_in_first(index, db, :desk(who), journey, today)
        and total.days_on_way_to(who) == on_leave_in_first(index, db, :way_to(who), journey, today)
    }

    leg = leg_after(journey, index, today)
    total.add(Leg { ..leg, days: count_nights(db, leg.officer, move.day, leg.days) })
  }

  total
}

// Of the `nights` that begin with the one after `first`.
fn count_nights(db: State, who: Str, first: Day, nights: Int) -> Int {
  claim result == nights_on_leave(db, who, first, nights)

  var found = 0
  for night in 0..nights {
    invariant found == nights_on_leave(db, who, first, night)

    if db.leave_on(who, first + night) is not none { found += 1 }
  }

  found
}

// ## For proofs

// The proofs below say what this is without going by `leg_after`, as those in days.stet do.
pub spec fn on_leave_at(db: State, spot: Spot, journey: Journey, today: Day) -> Int {
  // They're some of that person's days, and never more than all.
  claim 0 <= result <= days.days_at(spot, journey, today)

  on_leave_in_first(journey.moves.size, db, spot, journey, today)
}

// Those in the first `count` legs.
spec fn on_leave_in_first(count: Int, db: State, spot: Spot, journey: Journey, today: Day) -> Int {
  claim 0 <= result <= days.days_in_first(count, spot, journey, today)

  if count <= 0 or count > journey.moves.size { return 0 }
  (leg, first) = (leg_after(journey, count - 1, today), journey.moves[count - 1].day)
  on_leave_in_first(count - 1, db, spot, journey, today)
    + if leg.is_at(spot) { nights_on_leave(db, leg.officer, first, leg.days) } else { 0 }
}

spec fn nights_on_leave(db: State, who: Str, first: Day, nights: Int) -> Int {
  claim 0 <= result <= max(0, nights)

  if nights <= 0 { return 0 }
  nights_on_leave(db, who, first, nights - 1)
    + if db.is_on_leave(who, first + nights - 1) { 1 } else { 0 }
}

// Later moves and later dates leave all but the last leg as they were.
proof fn past_is_settled(
  count: Int,
  db: State,
  spot: Spot,
  was: Journey,
  then: Day,
  now: Journey,
  today: Day,
) {
  require 0 <= count < was.moves.size <= now.moves.size
  require every i in 0..was.moves.size { now.moves[i] == was.moves[i] }
  claim on_leave_in_first(count, db, spot, now, today)
    == on_leave_in_first(count, db, spot, was, then)

  if count > 0 { past_is_settled(count - 1, db, spot, was, then, now, today) }
}

// A night is on leave just when it follows a day of leave of whoever the file is waiting on.
pub proof fn each_night_after_a_day_of_leave_counts(
  db: State,
  journey: Journey,
  spot: Spot,
  today: Day,
  tomorrow: Day,
) {
  require tomorrow == today + 1

  spec counts = match journey.place() {
    :on_desk(holder) => spot == :desk(holder) and db.is_on_leave(holder, today)
    :in_transit(_, recipient) =>
      (spot == :transit or spot == :way_to(recipient)) and db.is_on_leave(recipient, today)
    :closed => false
  }

  claim on_leave_at(db, spot, journey, tomorrow)
    == on_leave_at(db, spot, journey, today)
      + if counts and today >= journey.latest().day { 1 } else { 0 }

  past_is_settled(journey.moves.size - 1, db, spot, journey, today, journey, tomorrow)
}

// Taking a file back gives its nights in transit to another person. No other move changes a figure.
pub proof fn moves_change_no_days_on_leave(
  db: State,
  journey: Journey,
  spot: Spot,
  act: Act,
  by: Text,
  at: Moment,
  today: Day,
) {
  require act != :taken_back

  spec moved = journey.then(act, by, at, today)
  claim on_leave_at(db, spot, moved, today) == on_leave_at(db, spot, journey, today)

  past_is_settled(journey.moves.size - 1, db, spot, journey, today, moved, today)
}
