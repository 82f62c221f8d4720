// The director's view of the whole office: what each desk holds, and which files wait longest.
import fields
import server/backend { Now, User }
import ./access
import ./bounces
import ./calendar
import ./days
import ./desk_limit
import ./desk_limit { DeskLimit }
import ./officers
import ./officers { Officer }
import ./state { State }
import ./summary
import ./summary { Summary }

// `days` and `longest` count every visit of the files that are on the desk now.
pub data DeskLoad { officer: Officer, files: Int, days: Int, longest: Int, to_receive: Int }

pub DeskLoad is fields.Fields

// A file that's waiting on `officer`, who has it or is to receive it. On a desk, `days` is its
// total over every visit. In transit, it counts from the sending.
pub data Wait { file: Summary, officer: Officer, days: Int, is_over_limit: Bool = false }

pub data Overview {
  limit: DeskLimit,
  on_desks: Int,
  over_limit: Int,
  in_transit: Int,
  bouncing: Int,
  desks: List<DeskLoad>,
  longest_on_desks: List<Wait>,
  longest_in_transit: List<Wait>,
}

const longest_shown = 5

export query get(user: User, db: State, now: Now) -> Overview {
  (caller, today) = (access.reader(user), calendar.day(db, now))
  var held = List<Wait>(), sent = List<Wait>(), bouncing = 0
  for (id, file) in access.files_to_oversee(db, caller) {
    if bounces.find(file.journey).any(it => it.is_still_at(file.journey.place())) { bouncing += 1 }
    shown = summary.of(db, caller, id, file, today)
    match shown.whereabouts {
      :on_desk(officer) => {
        total = days.tally(file.journey, today).days_with(officer.id)
        held.push(Wait {
          file: shown,
          officer,
          days: total,
          is_over_limit: desk_limit.is_over(db, total),
        })
      }
      :in_transit(_, officer) => sent.push(Wait { file: shown, officer, days: shown.days_since })
      :closed => {}
    }
  }

  Overview {
    limit: db.desk_limit,
    on_desks: held.size,
    over_limit: held.count(it => it.is_over_limit),
    in_transit: sent.size,
    bouncing,
    desks: officers.everyone(db).filter_map(officer => load(officer, held, sent)),
    longest_on_desks: longest(held),
    longest_in_transit: longest(sent),
  }
}

// Someone who has left is listed only while a file is waiting on them.
fn load(officer: Officer, held: [Wait], sent: [Wait]) -> DeskLoad? {
  totals = held.filter(it => it.officer.id == officer.id).map(it => it.days)
  to_receive = sent.count(it => it.officer.id == officer.id)
  if officer.has_left and totals.is_empty() and to_receive == 0 { return none }
  DeskLoad {
    officer,
    files: totals.size,
    days: totals.sum(),
    longest: totals.max() else 0,
    to_receive,
  }
}

fn longest(waits: [Wait]) -> List<Wait> {
  var sorted = waits.sorted_by(it => -it.days)
  sorted.truncate(longest_shown)
  sorted
}
