// An officer's tray: the files on their desk, those on their way to it, and those that they've
// sent.
import server/backend { Now, User }
import ../share/purpose { Purpose }
import ./access
import ./access { Caller }
import ./calendar
import ./days
import ./desk_limit
import ./journey { Day, Journey }
import ./officers
import ./officers { Officer }
import ./state { File, State }
import ./summary
import ./summary { Summary }

// Who sent a file to where it is, and what for.
pub data Slip { sender: Officer, purpose: Purpose, note: Text? }

// `days` is the file's total with the tray's owner, and `visits` has the days of each visit.
pub data TrayItem { file: Summary, days: Int, is_over_limit: Bool, visits: List<Int>, slip: Slip? }

pub data Tray {
  owner: Officer,
  limit: Int,
  on_desk: List<TrayItem>,
  incoming: List<TrayItem>,
  outgoing: List<TrayItem>,
}

// With no `officer_id`, this is the user's own.
export query get(user: User, db: State, now: Now, officer_id: Text?) -> Tray {
  (caller, today) = (access.reader(user), calendar.day(db, now))
  owner = officer_id else user.id
  var on_desk = List<TrayItem>(), incoming = List<TrayItem>(), outgoing = List<TrayItem>()
  for (id, file) in access.tray_files(db, caller, owner) {
    item = tray_item(db, caller, owner, id, file, today)
    match file.journey.place() {
      :in_transit(sender, _) if sender == owner => outgoing.push(item)
      :in_transit(_, _) => incoming.push(item)
      else => on_desk.push(item)
    }
  }

  Tray {
    owner: officers.find(db, owner),
    limit: db.desk_limit,
    on_desk: most_days_first(on_desk),
    incoming: incoming.sorted_by(item => -item.file.days_since),
    outgoing: outgoing.sorted_by(item => -item.file.days_since),
  }
}

// Of two files that have had the same days, the older comes first.
fn most_days_first(items: [TrayItem]) -> List<TrayItem> {
  claim is_permutation(result, items)
  claim every i in 1..result.size { result[i - 1].days >= result[i].days }

  items.sorted_by(item => (-item.days, -item.file.age))
}

fn tray_item(db: State, caller: Caller, owner: Str, id: Str, file: File, today: Day) -> TrayItem {
  total = days.tally(file.journey, today).days_with(owner)
  TrayItem {
    file: summary.of(db, caller, id, file, today),
    days: total,
    is_over_limit: desk_limit.is_over(db, total),
    visits: days.visits(days.stays(file.journey, today), owner),
    slip: slip(db, caller, id, file.journey),
  }
}

fn slip(db: State, caller: Caller, id: Str, journey: Journey) -> Slip? {
  index = try journey.last_sending()
  move = journey.moves[index]
  :sent(_, purpose) = move.act else return none
  Slip { sender: officers.find(db, move.by), purpose, note: access.note(db, caller, id, index) }
}
