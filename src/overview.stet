// The director's view of the whole office: what each desk holds, and which files wait longest.
import fields
import server/backend { Now, User }
import ../share/roles { Role }
import ./absences
import ./absences { Absence }
import ./access
import ./access { Caller }
import ./bounces
import ./calendar
import ./days
import ./desk_limit
import ./desk_limit { DeskLimit, is_overdue }
import ./journey { Day }
import ./officers
import ./officers { Officer }
import ./state { File, State }
import ./summary
import ./summary { Summary }

// `days` and `longest` count every visit of the files that are on the desk now. `late` counts
// those of the files to receive that are late.
pub data DeskLoad {
  officer: Officer,
  files: Int,
  days: Int,
  longest: Int,
  to_receive: Int,
  late: Int,
}

pub DeskLoad is fields.Fields

// A file that's waiting on `officer`, who has it or is to receive it. On a desk, `days` is its
// total over every visit. In transit, it counts from the sending.
pub data Wait { file: Summary, officer: Officer, days: Int, is_over_limit: Bool = false }

pub data Overview {
  limit: DeskLimit,
  on_desks: Int,
  over_limit: Int,
  in_transit: Int,
  late: Int,
  bouncing: Int,
  on_leave: List<Absence>,
  desks: List<DeskLoad>,
  longest_on_desks: List<Wait>,
  longest_in_transit: List<Wait>,
}

const longest_shown = 5

export query get(user: User, db: State, now: Now) -> Overview {
  claim succeeds == (user.role == Role.director.rank)

  // The totals count every open file.
  claim if succeeds {
    (open, today) = (db.open_files(), calendar.day(db, now))
    result.on_desks == open.count(it => holder_of(it.1) is not none)
      and result.in_transit == open.count(it => recipient_of(it.1) is not none)
      and result.over_limit == open.count(it => days_with_holder(it.1, today) > db.desk_limit)
      and result.late == open.count(it => is_overdue(db, it.1.journey, today))
      and result.bouncing == open.count(it => is_bouncing(it.1))
  }

  claim if succeeds {
    every desk in result.desks { desk.is_right(db, db.open_files(), calendar.day(db, now)) }
  }

  claim if succeeds {
    (every wait in result.longest_on_desks { wait.is_on_desk(db, calendar.day(db, now)) })
      and (every wait in result.longest_in_transit {
        wait.is_in_transit(db, calendar.day(db, now))
      })
  }

  // Everyone who still works here has a row, and so does anyone on whom a file is waiting.
  claim if succeeds {
    every who: Text {
      if db.people.row(who) is some(person)
          and (not person.has_left
            or files_held(who, db.open_files()) + files_to_receive(who, db.open_files()) > 0) {
        any desk in result.desks { desk.officer.id == who }
      }
    }
  }

  // It has the return and the stand-in of everyone who is on leave today, and of nobody else.
  claim if succeeds {
    (every absence in result.on_leave { absence.is_right(db, calendar.day(db, now)) })
      and every who: Text {
        if db.people.row(who) is not none and db.is_on_leave(who, calendar.day(db, now)) {
          any absence in result.on_leave { absence.officer.id == who }
        }
      }
  }

  // The longest waits are shown longest first, and none that's left out is longer.
  claim if succeeds {
    (shown, today) = (result.longest_on_desks, calendar.day(db, now))
    shown.size == min(5, result.on_desks)
      and is_longest_first(shown)
      and every (id, file) in db.open_files() {
        holder_of(file) is none or is_shown_or_shorter(id, days_with_holder(file, today), shown)
      }
  }

  claim if succeeds {
    (shown, today) = (result.longest_in_transit, calendar.day(db, now))
    shown.size == min(5, result.in_transit)
      and is_longest_first(shown)
      and every (id, file) in db.open_files() {
        recipient_of(file) is none
          or is_shown_or_shorter(id, max(0, today - file.journey.latest().day), shown)
      }
  }

  (caller, today) = (access.reader(user), calendar.day(db, now))
  files = access.files_to_oversee(db, caller)
  (held, sent) =
    (waits_on_desks(db, caller, files, today), waits_in_transit(db, caller, files, today))
  Overview {
    limit: db.desk_limit,
    on_desks: held.size,
    over_limit: held.count(it => it.is_over_limit),
    in_transit: sent.size,
    late: sent.count(it => it.file.is_late),
    bouncing: files.count(((_, file)) => {
      bounces.find(file.journey).any(it => it.is_still_at(file.journey.place()))
    }),
    on_leave: absences.all(db, today),
    desks: loads(db, held, sent),
    longest_on_desks: longest(held),
    longest_in_transit: longest(sent),
  }
}

fn waits_on_desks(db: State, caller: Caller, files: [(Text, File)], today: Day) -> List<Wait> {
  proved require every (id, file) in files { identical(db.files.row(id), some(file)) }
  claim are_waits_on_desks(result, db, files, today)

  var held = List<Wait>()
  for done, (id, file) in files {
    invariant are_waits_on_desks(held, db, files[..done], today)

    :on_desk(holder) = file.journey.place() else continue
    total = days.tally(file.journey, today).days_with(holder)
    held.push(Wait {
      file: summary.of(db, caller, id, file, today),
      officer: officers.find(db, holder),
      days: total,
      is_over_limit: desk_limit.is_over(db, total),
    })
  }

  held
}

fn waits_in_transit(db: State, caller: Caller, files: [(Text, File)], today: Day) -> List<Wait> {
  proved require every (id, file) in files { identical(db.files.row(id), some(file)) }
  claim are_waits_in_transit(result, db, files, today)

  var sent = List<Wait>()
  for done, (id, file) in files {
    invariant are_waits_in_transit(sent, db, files[..done], today)

    :in_transit(_, recipient) = file.journey.place() else continue
    shown = summary.of(db, caller, id, file, today)
    sent.push(Wait { days: shown.days_since, file: shown, officer: officers.find(db, recipient) })
  }

  sent
}

fn loads(db: State, held: [Wait], sent: [Wait]) -> List<DeskLoad> {
  claim every desk in result { desk.sums_up(held, sent) }
  claim every who: Text {
    if db.people.row(who) is some(person)
        and (not person.has_left or waits_on(who, held) + waits_on(who, sent) > 0) {
      any desk in result { desk.officer.id == who }
    }
  }

  officers.everyone(db).filter_map(officer => load(officer, held, sent))
}

// Someone who has left is listed only while a file is waiting on them.
fn load(officer: Officer, held: [Wait], sent: [Wait]) -> DeskLoad? {
  claim if result is some(desk) { desk.officer == officer and desk.sums_up(held, sent) }
  claim (result is none)
    == (officer.has_left and waits_on(officer.id, held) + waits_on(officer.id, sent) == 0)

  totals = held.filter(it => it.officer.id == officer.id).map(it => it.days)
  to_receive = sent.count(it => it.officer.id == officer.id)
  if officer.has_left and totals.is_empty() and to_receive == 0 { return none }
  DeskLoad {
    officer,
    files: totals.size,
    days: totals.sum(),
    longest: totals.max() else 0,
    to_receive,
    late: sent.count(it => it.officer.id == officer.id and it.file.is_late),
  }
}

fn longest(waits: [Wait]) -> List<Wait> {
  claim result.size == min(5, waits.size)
  claim every shown in result {
    any wait in waits { identical(wait, shown) }
  }

  claim is_longest_first(result)
  claim every wait in waits { is_shown_or_shorter(wait.file.id, wait.days, result) }

  var sorted = waits.sorted_by(it => -it.days)
  sorted.truncate(longest_shown)
  sorted
}

// ## For proofs

spec fn holder_of(file: File) -> Text? {
  if file.journey.place() is :on_desk(holder) { holder } else { none }
}

spec fn recipient_of(file: File) -> Text? {
  if file.journey.place() is :in_transit(_, recipient) { recipient } else { none }
}

spec fn days_with_holder(file: File, today: Day) -> Int {
  holder = holder_of(file) else return 0
  days.days_at(:desk(holder), file.journey, today)
}

spec fn is_bouncing(file: File) -> Bool {
  any bounce in bounces.find(file.journey) { bounce.is_still_at(file.journey.place()) }
}

spec fn files_held(who: Str, files: [(Text, File)]) -> Int {
  files.count(it => holder_of(it.1) == who)
}

spec fn files_to_receive(who: Str, files: [(Text, File)]) -> Int {
  files.count(it => recipient_of(it.1) == who)
}

spec fn files_late_for(who: Str, db: State, files: [(Text, File)], today: Day) -> Int {
  files.count(it => recipient_of(it.1) == who and is_overdue(db, it.1.journey, today))
}

spec fn days_held(who: Str, files: [(Text, File)], today: Day) -> Int {
  files.sum(it => if holder_of(it.1) == who { days_with_holder(it.1, today) } else { 0 })
}

spec fn waits_on(who: Str, waits: [Wait]) -> Int { waits.count(it => it.officer.id == who) }

spec fn late_waits_on(who: Str, waits: [Wait]) -> Int {
  waits.count(it => it.officer.id == who and it.file.is_late)
}

spec fn days_waited(who: Str, waits: [Wait]) -> Int {
  waits.sum(it => if it.officer.id == who { it.days } else { 0 })
}

spec fn DeskLoad.is_right(self, db: State, open: [(Text, File)], today: Day) -> Bool {
  @files == files_held(@officer.id, open)
    and @days == days_held(@officer.id, open, today)
    and @to_receive == files_to_receive(@officer.id, open)
    and @late == files_late_for(@officer.id, db, open, today)
    and (every (_, file) in open {
      holder_of(file) != @officer.id or days_with_holder(file, today) <= @longest
    })
    and (@longest == 0 or any (_, file) in open {
      holder_of(file) == @officer.id and days_with_holder(file, today) == @longest
    })
}

spec fn DeskLoad.sums_up(self, held: [Wait], sent: [Wait]) -> Bool {
  @files == waits_on(@officer.id, held)
    and @days == days_waited(@officer.id, held)
    and @to_receive == waits_on(@officer.id, sent)
    and @late == late_waits_on(@officer.id, sent)
    and (every it in held { it.officer.id != @officer.id or it.days <= @longest })
    and (@longest == 0 or any it in held { it.officer.id == @officer.id and it.days == @longest })
}

// Whether there's one wait for each of these files that's on a desk.
spec fn are_waits_on_desks(held: [Wait], db: State, files: [(Text, File)], today: Day) -> Bool {
  held.size == files.count(it => holder_of(it.1) is not none)
    and held.count(it => it.is_over_limit)
      == files.count(it => days_with_holder(it.1, today) > db.desk_limit)
    and (every who: Text { waits_on(who, held) == files_held(who, files) })
    and (every who: Text { days_waited(who, held) == days_held(who, files, today) })
    and (every wait in held {
      wait.is_on_desk(db, today) and any it in files { it.0 == wait.file.id }
    })
    and every (id, file) in files {
      holder_of(file) is none or any wait in held { wait.file.id == id }
    }
}

spec fn are_waits_in_transit(sent: [Wait], db: State, files: [(Text, File)], today: Day) -> Bool {
  sent.size == files.count(it => recipient_of(it.1) is not none)
    and (every who: Text { waits_on(who, sent) == files_to_receive(who, files) })
    and sent.count(it => it.file.is_late) == files.count(it => is_overdue(db, it.1.journey, today))
    and (every who: Text {
      late_waits_on(who, sent) == files_late_for(who, db, files, today)
    })
    and (every wait in sent { wait.is_in_transit(db, today) })
    and every (id, file) in files {
      recipient_of(file) is none or any wait in sent { wait.file.id == id }
    }
}

spec fn Wait.is_on_desk(self, db: State, today: Day) -> Bool {
  db.files.row(@file.id) is some(saved)
    and @file.shows(saved, today)
    and holder_of(saved) == @officer.id
    and @days == days_with_holder(saved, today)
    and @is_over_limit == (@days > db.desk_limit)
}

spec fn Wait.is_in_transit(self, db: State, today: Day) -> Bool {
  db.files.row(@file.id) is some(saved)
    and @file.shows(saved, today)
    and recipient_of(saved) == @officer.id
    and @days == @file.days_since
    and @file.is_late == is_overdue(db, saved.journey, today)
}

spec fn is_longest_first(waits: [Wait]) -> Bool {
  every i in 1..waits.size { waits[i - 1].days >= waits[i].days }
}

spec fn is_shown_or_shorter(id: Str, waited: Int, shown: [Wait]) -> Bool {
  (any wait in shown { wait.file.id == id }) or every wait in shown { wait.days >= waited }
}
