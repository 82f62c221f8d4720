// Finding the pairs of desks between which a file keeps going back and forth.
import ./journey { Journey, Place }

// One round trip is ordinary: a file goes for comments, and comes back with them.
const least_round_trips = 2

// A sending that was received. One that was taken back, or is still on its way, isn't one.
data Handover { from: Text, to: Text }

// `first` is the one of the two who first handed the file to the other.
pub data Bounce { first: Text, second: Text, round_trips: Int }

pub fn find(journey: Journey) -> List<Bounce> {
  // Each has the number of round trips that's in the file's history.
  claim every bounce in result {
    bounce.round_trips == trips_in(journey, bounce.first, bounce.second)
  }

  // Two desks are listed once if they have two or more, and otherwise not at all.
  claim every a: Text {
    every b: Text {
      times_listed(a, b, result) == if trips_in(journey, a, b) >= 2 { 1 } else { 0 }
    }
  }

  among(handovers(journey))
}

// Whether the file is still at one of the two desks, or on its way between them.
pub fn Bounce.is_still_at(self, place: Place) -> Bool {
  spec pair = [@first, @second]
  claim result
    == ((place is :on_desk(holder) and pair.has(holder))
      or (place is :in_transit(from, to) and pair.has(from) and pair.has(to)))

  match place {
    :on_desk(holder) => @has(holder)
    :in_transit(sender, recipient) => @has(sender) and @has(recipient)
    :closed => false
  }
}

pub fn Bounce.has(self, officer: Str) -> Bool { @first == officer or @second == officer }

fn Bounce.is_between(self, a: Str, b: Str) -> Bool {
  (@first == a and @second == b) or (@first == b and @second == a)
}

fn handovers(journey: Journey) -> List<Handover> {
  claim every a: Text {
    every b: Text {
      result.count(it => it.from == a and it.to == b) == times_handed(journey, a, b)
    }
  }

  var found = List<Handover>()
  for i in 1..journey.moves.size {
    invariant every a: Text {
      every b: Text {
        found.count(it => it.from == a and it.to == b)
          == range_list(1, i).count(at => is_receipt(journey, at, a, b))
      }
    }

    (previous, move) = (journey.moves[i - 1], journey.moves[i])
    if move.act is :received { found.push(Handover { from: previous.by, to: move.by }) }
  }

  found
}

// The trips needn't follow one another, so a detour by a third desk doesn't hide them.
fn round_trips(all: [Handover], a: Str, b: Str) -> Int {
  min(all.count(it => it.from == a and it.to == b), all.count(it => it.from == b and it.to == a))
}

fn among(all: [Handover]) -> List<Bounce> {
  // No two officers are listed unless the file went at least twice each way between them.
  claim every bounce in result {
    all.count(it => it.from == bounce.first and it.to == bounce.second) >= 2
      and all.count(it => it.from == bounce.second and it.to == bounce.first) >= 2
  }

  // And no two who did that are missed.
  claim every handover in all { is_accounted_for(handover, all, result) }

  // Each pair is listed once, with the right number.
  claim every bounce in result {
    bounce.round_trips == round_trips(all, bounce.first, bounce.second)
  }

  claim every a: Text {
    every b: Text { times_listed(a, b, result) <= 1 }
  }

  var found = List<Bounce>()
  for done, handover in all {
    invariant every bounce in found { round_trips(all, bounce.first, bounce.second) >= 2 }
    invariant every bounce in found {
      bounce.round_trips == round_trips(all, bounce.first, bounce.second)
    }

    invariant every a: Text {
      every b: Text { times_listed(a, b, found) <= 1 }
    }

    invariant every earlier in all[..done] { is_accounted_for(earlier, all, found) }

    (first, second) = (handover.from, handover.to)
    if found.any(bounce => bounce.is_between(first, second)) { continue }
    trips = round_trips(all, first, second)
    if trips >= least_round_trips { found.push(Bounce { first, second, round_trips: trips }) }
  }

  found
}

// ## For proofs

pub spec fn trips_in(journey: Journey, a: Str, b: Str) -> Int {
  min(times_handed(journey, a, b), times_handed(journey, b, a))
}

spec fn times_handed(journey: Journey, from: Str, to: Str) -> Int {
  range_list(1, journey.moves.size).count(at => is_receipt(journey, at, from, to))
}

// By the rules, the move before a receipt is the sending that it answers.
spec fn is_receipt(journey: Journey, at: Int, from: Str, to: Str) -> Bool {
  journey.moves.get(at - 1)?.by == from
    and journey.moves.get(at) is some(move)
    and move.act == :received
    and move.by == to
}

pub spec fn times_listed(a: Str, b: Str, found: [Bounce]) -> Int {
  found.count(it => (it.first == a and it.second == b) or (it.first == b and it.second == a))
}

// This counts for itself, so that a mistake in `round_trips` can't hide a pair.
spec fn is_accounted_for(handover: Handover, all: [Handover], found: [Bounce]) -> Bool {
  there = all.count(it => it.from == handover.from and it.to == handover.to)
  back = all.count(it => it.from == handover.to and it.to == handover.from)
  if there >= 2 and back >= 2 {
    any bounce in found { bounce.is_between(handover.from, handover.to) }
  } else {
    true
  }
}
