import ./journey { journey_of, to }

// A file that has been handed to each of these desks in turn, where a letter is a desk.
fn round_of(desks: Str) -> Journey {
  var trip = journey_of([])
  for desk in desks.chars {
    trip = trip.then(to("{desk}"), trip.latest().by, Moment.epoch(), 0)
    trip = trip.then(:received, "{desk}", Moment.epoch(), 0)
  }

  trip
}

fn described(trip: Journey) -> Text {
  find(trip).map(it => "{it.first}{it.second}{it.round_trips}").join(" ")
}

test "a file bounces once it has made two round trips between the same desks" {
  expect described(round_of(each("", "aba", "abab", "abcabcabc", "abaca"))) == ""
  expect described(round_of("ababa")) == "ab2"
  expect described(round_of("bababab")) == "ba3"
  expect described(round_of("abacabaca")) == "ab2 ac2"
}

test "a sending counts only once it's received" {
  sent = round_of("abab").then(to("a"), "b", Moment.epoch(), 0)
  expect described(sent) == ""
  expect described(sent.then(:taken_back, "b", Moment.epoch(), 0)) == ""
  expect described(sent.then(:received, "a", Moment.epoch(), 0)) == "ab2"
}

type Desk = a | b | c

test "every pair that bounces is found, once" (route: List<Desk>) {
  var letters = ""
  for desk in route {
    if not letters.ends_with(desk.name) { letters.add(desk.name) }
  }

  found = find(round_of(letters))
  for (one, other) in [("a", "b"), ("a", "c"), ("b", "c")] {
    there = letters.split_text("{one}{other}").list().size - 1
    back = letters.split_text("{other}{one}").list().size - 1
    trips = found.filter(it => it.is_between(one, other)).map(it => it.round_trips)
    expect if there >= 2 and back >= 2 { trips == [min(there, back)] } else { trips.is_empty() }
  }
}

test "a bounce goes on until the file sets off for a third desk" {
  bounce = Bounce { first: "a", second: "b", round_trips: 2 }
  expect bounce.is_still_at(each(:on_desk("a"), :on_desk("b"), :in_transit("b", "a")))
  expect not bounce.is_still_at(each(:on_desk("c"), :in_transit("a", "c"), :in_transit("c", "a")))
}
