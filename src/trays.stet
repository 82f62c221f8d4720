// An officer's tray: the files on their desk, those on their way to it, and those that they've
// sent. While they're on leave, their stand-in sees the first two.
import server/backend { Now, User }
import ../share/purpose { Purpose }
import ../share/roles { Role }
import ./access
import ./access { Caller }
import ./calendar
import ./days
import ./desk_limit
import ./journey { Day, Journey }
import ./officers
import ./officers { Officer }
import ./state { File, State }
import ./summary
import ./summary { Summary }

// Who sent a file to where it is, and what for. If it has been taken over since, `sent_to` is whom
// it was meant for.
pub data Slip { sender: Officer, sent_to: Officer?, purpose: Purpose, note: Text? }

// `days` is the file's total with the tray's owner, and `visits` has the days of each visit.
pub data TrayItem { file: Summary, days: Int, is_over_limit: Bool, visits: List<Int>, slip: Slip? }

pub data Tray {
  owner: Officer,
  limit: Int,
  on_desk: List<TrayItem>,
  incoming: List<TrayItem>,
  outgoing: List<TrayItem>,
}

// With no `officer_id`, this is the user's own.
export query get(user: User, db: State, now: Now, officer_id: Text?) -> Tray {
  spec whose = officer_id else user.id

  // It's for its owner and for directors.
  claim succeeds
    == ((whose == user.id or user.role == Role.director.rank) and db.people.row(whose) is not none)

  // An open file is once in its holder's tray, or once each in its sender's and its recipient's,
  // and in no other. Each has today's figures, and they're in order.
  claim if succeeds {
    result.shows_waiting(db, whose, calendar.day(db, now))
      and result.shows_sent(db, whose, calendar.day(db, now))
  }

  (caller, owner) = (access.reader(user), officer_id else user.id)
  fill(db, caller, owner, access.tray_files(db, caller, owner), calendar.day(db, now))
}

// The trays of those for whom the user stands in today, by name, without the files that they've
// sent.
export query stood_in_for(user: User, db: State, now: Now) -> List<Tray> {
  claim succeeds
  claim if succeeds {
    every tray in result {
      db.stands_in(user.id, tray.owner.id, calendar.day(db, now))
        and tray.shows_waiting(db, tray.owner.id, calendar.day(db, now))
        and tray.outgoing.is_empty()
    }
  }

  claim if succeeds {
    every who: Text {
      if db.people.row(who) is not none and db.stands_in(user.id, who, calendar.day(db, now)) {
        any tray in result { tray.owner.id == who }
      }
    }
  }

  // They have no note that the user couldn't already read.
  claim if succeeds {
    every tray in result {
      keeps_notes(tray.on_desk, db, user.id, user.role)
        and keeps_notes(tray.incoming, db, user.id, user.role)
    }
  }

  (caller, today) = (access.reader(user), calendar.day(db, now))
  officers.everyone(db).filter_map(owner => {
    files = try access.files_to_stand_in_for(db, caller, owner.id, today)
    Tray { ..fill(db, caller, owner.id, files, today), outgoing: [] }
  })
}

fn fill(db: State, caller: Caller, owner: Str, files: [(Text, File)], today: Day) -> Tray {
  proved require access.are_tray_files(files, db, owner)
  claim result.owner.id == owner
  claim result.shows_waiting(db, owner, today) and result.shows_sent(db, owner, today)
  claim keeps_notes(result.on_desk, db, caller.id, caller.rank)
  claim keeps_notes(result.incoming, db, caller.id, caller.rank)

  var on_desk = List<TrayItem>(), incoming = List<TrayItem>(), outgoing = List<TrayItem>()
  for done, (id, file) in files {
    invariant every any_id: Text {
      (times, shelf) = (files[..done].count(it => it.0 == any_id), shelf_of(db, any_id, owner))
      times_listed(any_id, on_desk) == (if shelf == :on_desk { times } else { 0 })
        and times_listed(any_id, incoming) == (if shelf == :incoming { times } else { 0 })
        and times_listed(any_id, outgoing) == (if shelf == :outgoing { times } else { 0 })
    }

    invariant every it in on_desk { it.is_right(db, owner, today) }
    invariant every it in incoming { it.is_right(db, owner, today) }
    invariant every it in outgoing { it.is_right(db, owner, today) }
    invariant keeps_notes(on_desk, db, caller.id, caller.rank)
    invariant keeps_notes(incoming, db, caller.id, caller.rank)

    item = tray_item(db, caller, owner, id, file, today)
    match file.journey.place() {
      :in_transit(sender, _) if sender == owner => outgoing.push(item)
      :in_transit(_, _) => incoming.push(item)
      else => on_desk.push(item)
    }
  }

  Tray {
    owner: officers.find(db, owner),
    limit: db.desk_limit,
    on_desk: most_days_first(on_desk),
    incoming: incoming.sorted_by(item => -item.file.days_since),
    outgoing: outgoing.sorted_by(item => -item.file.days_since),
  }
}

// Of two files that have had the same days, the older comes first.
fn most_days_first(items: [TrayItem]) -> List<TrayItem> {
  claim is_permutation(result, items)
  claim every i in 1..result.size { result[i - 1].days >= result[i].days }
  claim every i in 1..result.size {
    result[i - 1].days > result[i].days or result[i - 1].file.age >= result[i].file.age
  }

  items.sorted_by(item => (-item.days, -item.file.age))
}

fn tray_item(db: State, caller: Caller, owner: Str, id: Str, file: File, today: Day) -> TrayItem {
  claim result.file.id == id
  claim if identical(db.files.row(id), some(file)) { result.is_right(db, owner, today) }
  claim result.slip?.note is none or access.is_for_notes(db, caller.id, caller.rank, id)

  total = days.tally(file.journey, today).days_with(owner)
  TrayItem {
    file: summary.of(db, caller, id, file, today),
    days: total,
    is_over_limit: desk_limit.is_over(db, total),
    visits: days.visits(days.stays(file.journey, today), owner),
    slip: slip(db, caller, id, file.journey),
  }
}

fn slip(db: State, caller: Caller, id: Str, journey: Journey) -> Slip? {
  index = try journey.last_sending()
  move = journey.moves[index]
  :sent(to, purpose) = move.act else return none
  Slip {
    sender: officers.find(db, move.by),
    sent_to: if journey.place().waiting_on() == to { none } else { officers.find(db, to) },
    purpose,
    note: access.note(db, caller, id, index),
  }
}

// ## For proofs

type Shelf = on_desk | incoming | outgoing

// Where a file belongs in someone's tray, if it's in it at all.
spec fn shelf_of(db: State, id: Str, owner: Str) -> Shelf? {
  match (try db.files.row(id)).journey.place() {
    :on_desk(holder) if holder == owner => :on_desk
    :in_transit(sender, _) if sender == owner => :outgoing
    :in_transit(_, recipient) if recipient == owner => :incoming
    else => none
  }
}

// The most accumulated days come first on the desk, and then the older file.
spec fn Tray.shows_waiting(self, db: State, owner: Str, today: Day) -> Bool {
  is_shelf(@on_desk, :on_desk, db, owner, today)
    and is_shelf(@incoming, :incoming, db, owner, today)
    and is_earliest_first(@incoming)
    and every i in 1..@on_desk.size {
      (above, below) = (@on_desk[i - 1], @on_desk[i])
      above.days > below.days or (above.days == below.days and above.file.age >= below.file.age)
    }
}

spec fn Tray.shows_sent(self, db: State, owner: Str, today: Day) -> Bool {
  is_shelf(@outgoing, :outgoing, db, owner, today) and is_earliest_first(@outgoing)
}

// Whether these are just the files that belong there, once each, with today's figures.
spec fn is_shelf(items: [TrayItem], shelf: Shelf, db: State, owner: Str, today: Day) -> Bool {
  (every id: Text {
    times_listed(id, items) == once_if(shelf_of(db, id, owner) == shelf)
  }) and every item in items { item.is_right(db, owner, today) }
}

// Of the files in transit, those that were sent first come first.
spec fn is_earliest_first(items: [TrayItem]) -> Bool {
  every i in 1..items.size { items[i - 1].file.days_since >= items[i].file.days_since }
}

spec fn keeps_notes(items: [TrayItem], db: State, user_id: Str, rank: Int) -> Bool {
  every item in items {
    item.slip?.note is none or access.is_for_notes(db, user_id, rank, item.file.id)
  }
}

spec fn times_listed(id: Str, items: [TrayItem]) -> Int { items.count(item => item.file.id == id) }

spec fn once_if(is_so: Bool) -> Int {
  if is_so { 1 } else { 0 }
}

spec fn TrayItem.is_right(self, db: State, owner: Str, today: Day) -> Bool {
  db.files.row(@file.id) is some(saved)
    and @file.shows(saved, today)
    and @days == days.days_at(:desk(owner), saved.journey, today)
    and @file.is_late == desk_limit.is_overdue(db, saved.journey, today)
    and @visits.sum() == @days
    and @is_over_limit == (@days > db.desk_limit)
}
