// Someone's leave. It's kept apart from the files, so no count of their days sees it.
import ./journey { Day }

// `back` is the day of return, which isn't a day of leave.
pub data Leave { first: Day, back: Day, stand_in: Text } where first < back

// The night that follows that day is on leave too.
pub fn Leave.covers(self, day: Day) -> Bool { @first <= day < @back }

// Whether the two have a day in common that isn't past.
pub fn Leave.meets(self, other: Leave, today: Day) -> Bool {
  // The rules and the mutations both go by this.
  claim result == any day: Day { day >= today and @covers(day) and other.covers(day) }

  max(today, max(@first, other.first)) < min(@back, other.back)
}

// All of one person's leave, past, present and to come. No day is in two.
pub data Leaves { all: List<Leave> = [] } where are_apart(all)

fn are_apart(all: [Leave]) -> Bool {
  every i in 0..all.size {
    every j in 0..i { all[i].back <= all[j].first or all[j].back <= all[i].first }
  }
}
