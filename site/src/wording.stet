// Phrases that several screens use.
import locale
import ../../src/absences { Absence }
import ../../src/officers { Officer }
import ../../src/summary { Whereabouts }

pub fn days(count: Int) -> Text { count.with_noun("day", "days") }

pub fn ago(count: Int) -> Text {
  match count {
    0 => "today"
    1 => "yesterday"
    else => "{days(count)} ago"
  }
}

pub fn name(officer: Officer) -> Text {
  if officer.has_left { "{officer.name} (has left)" } else { officer.name }
}

pub fn place(whereabouts: Whereabouts) -> Text {
  match whereabouts {
    :on_desk(holder) => "With {name(holder)}"
    :in_transit(_, recipient) => "On its way to {name(recipient)}"
    :closed => "Closed"
  }
}

pub fn absence(away: Absence) -> Text {
  stand_in: Text = if away.stand_in.has_left {
    "{away.stand_in.name} was standing in, and has left."
  } else {
    "{away.stand_in.name} is standing in."
  }

  "{away.officer.name} is on leave, and is back on {locale.date(away.back)}. {stand_in}"
}
