// Phrases that several screens use.
import ../../src/officers { Officer }
import ../../src/summary { Whereabouts }

pub fn days(count: Int) -> Text { count.with_noun("day", "days") }

pub fn ago(count: Int) -> Text {
  match count {
    0 => "today"
    1 => "yesterday"
    else => "{days(count)} ago"
  }
}

pub fn name(officer: Officer) -> Text {
  if officer.has_left { "{officer.name} (has left)" } else { officer.name }
}

pub fn place(whereabouts: Whereabouts) -> Text {
  match whereabouts {
    :on_desk(holder) => "With {name(holder)}"
    :in_transit(_, recipient) => "On its way to {name(recipient)}"
    :closed => "Closed"
  }
}
