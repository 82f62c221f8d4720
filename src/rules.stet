// The rules that `State.rules` applies to every change. One about files is given a file as it was,
// which is none if it's new, and as it is now, and likewise one about someone's leave. They don't
// use access.stet, so that a mistake there can't be repeated here.
import server/saved_state { Tx }
import ../share/roles { Role }
import ./journey { Day, Move, Place }
import ./leave { Leave, Leaves }
import ./state { Correction, File, Person, State, zone_key }

pub fn only_adds_history(was: File?, now: File?) -> Bool {
  moves = (now else return false).journey.moves
  earlier = (was else return moves.size == 1).journey.moves
  moves == earlier or moves[..moves.size - 1] == earlier
}

pub fn is_signed_and_timed(was: File?, now: File?, tx: Tx) -> Bool {
  move = added_move(was, now) else return true
  move.by == tx.user_id and move.at == tx.now
}

// Every figure is counted from these dates. One can be later than today's only if the clock has
// been set back, and then it's that of the move before.
pub fn has_todays_date(was: File?, now: File?, tx: Tx, db: State) -> Bool {
  move = added_move(was, now) else return true
  today = date_of(tx, db) else return false
  move.day == max(today, was?.journey.latest().day else today)
}

pub fn is_opened_by_clerk(was: File?, now: File?, tx: Tx) -> Bool {
  is_opening = added_move(was, now)?.act == :opened
  if was is none { is_opening and is_clerk(tx) } else { not is_opening }
}

pub fn is_corrected_by_clerk(was: File?, now: File?, tx: Tx) -> Bool {
  was?.cover == now?.cover or is_clerk(tx)
}

pub fn keeps_corrections(was: File?, now: File?) -> Bool {
  earlier = (was else return true).corrections
  corrections = (now else return false).corrections
  corrections.size >= earlier.size and corrections[..earlier.size] == earlier
}

// A correction is added just when a cover changes, and a new file has none.
pub fn records_cover_change(was: File?, now: File?, tx: Tx, db: State) -> Bool {
  after = now else return true
  before = was else return after.corrections.is_empty()
  if after.cover == before.cover { return after.corrections.size == before.corrections.size }
  today = date_of(tx, db) else return false
  after.corrections.size == before.corrections.size + 1
    and after.corrections.last() == Correction {
      was: before.cover,
      now: after.cover,
      move_count: before.journey.moves.size,
      by: tx.user_id,
      at: tx.now,
      day: today,
    }
}

pub fn is_sent_by_holder(was: File?, now: File?, tx: Tx) -> Bool {
  if added_move(was, now)?.act is not some(:sent(_, _)) { return true }
  place_of(was) is some(:on_desk(holder)) and holder == tx.user_id
}

pub fn is_sent_to_colleague(was: File?, now: File?, tx: Tx, db: State) -> Bool {
  some(:sent(to, _)) = added_move(was, now)?.act else return true
  to != tx.user_id and db.people.get(to)?.has_left == false
}

pub fn is_sent_to_someone_here(was: File?, now: File?, tx: Tx, db: State) -> Bool {
  some(:sent(to, _)) = added_move(was, now)?.act else return true
  today = date_of(tx, db) else return false
  db.leave_on(to, today) is none
}

pub fn is_received_by_recipient(was: File?, now: File?, tx: Tx) -> Bool {
  if added_move(was, now)?.act != :received { return true }
  place_of(was) is some(:in_transit(_, recipient)) and recipient == tx.user_id
}

pub fn is_taken_back_by_sender(was: File?, now: File?, tx: Tx) -> Bool {
  if added_move(was, now)?.act != :taken_back { return true }
  place_of(was) is some(:in_transit(sender, _)) and sender == tx.user_id
}

pub fn is_closed_by_clerk(was: File?, now: File?, tx: Tx) -> Bool {
  if added_move(was, now)?.act != :closed { return true }
  is_clerk(tx) and place_of(was) is some(:on_desk(holder)) and holder == tx.user_id
}

pub fn is_reopened_by_clerk(was: File?, now: File?, tx: Tx) -> Bool {
  if added_move(was, now)?.act != :reopened { return true }
  is_clerk(tx) and place_of(was) is some(:closed)
}

pub fn is_recovered_from_leavers(was: File?, now: File?, tx: Tx, db: State) -> Bool {
  if added_move(was, now)?.act != :recovered { return true }
  is_clerk(tx) and match place_of(was) {
    some(:on_desk(holder)) => db.has_left(holder)
    some(:in_transit(sender, recipient)) => db.has_left(sender) and db.has_left(recipient)
    else => false
  }
}

pub fn is_taken_over_by_stand_in(was: File?, now: File?, tx: Tx, db: State) -> Bool {
  some(:taken_over(from)) = added_move(was, now)?.act else return true
  today = date_of(tx, db) else return false
  place_of(was) is some(:on_desk(who) | :in_transit(_, who))
    and who == from
    and db.leave_on(from, today)?.stand_in == tx.user_id
}

pub fn adds_sending_at(index: Int, was: File?, now: File?) -> Bool {
  was?.journey.moves.size == index and added_move(was, now)?.act is some(:sent(_, _))
}

pub fn keeps_past_nights(was: Leaves?, now: Leaves?, tx: Tx, db: State) -> Bool {
  claim if result and date_of(tx, db) is some(date) {
    every day: Day {
      if day < date {
        (was?.all else []).any(it => it.covers(day)) == (now?.all else []).any(it => it.covers(day))
      }
    }
  }

  today = date_of(tx, db) else return false
  (earlier, later) = (was?.all else [], now?.all else [])
  has_past_of(earlier, later, today) and has_past_of(later, earlier, today)
}

fn has_past_of(these: [Leave], those: [Leave], today: Day) -> Bool {
  those.all(
    that => that.first >= today or these.any(this => {
      this.first == that.first and min(this.back, today) == min(that.back, today)
    })
  )
}

pub fn is_between_colleagues(id: Str, was: Leaves?, now: Leaves?, tx: Tx, db: State) -> Bool {
  today = date_of(tx, db) else return false
  newly_arranged(was, now, today).all(leave => {
    leave.stand_in != id
      and db.people.get(id)?.has_left == false
      and db.people.get(leave.stand_in)?.has_left == false
  })
}

pub fn keeps_stand_ins_here(id: Str, was: Leaves?, now: Leaves?, tx: Tx, db: State) -> Bool {
  today = date_of(tx, db) else return false
  newly_arranged(was, now, today).all(leave => is_clear(id, leave, today, db))
}

fn is_clear(id: Str, leave: Leave, today: Day, db: State) -> Bool {
  claim result == every day in max(today, leave.first)..leave.back {
    not db.is_on_leave(leave.stand_in, day) and every who: Text { not db.stands_in(id, who, day) }
  }

  not db.leaves_of(leave.stand_in).any(other => other.meets(leave, today))
    and not db.leaves_covered_by(id).any(other => other.meets(leave, today))
}

pub fn ends_leavers_leave(id: Str, was: Person?, now: Person?, tx: Tx, db: State) -> Bool {
  if was?.has_left == true or now?.has_left != true { return true }
  today = date_of(tx, db) else return false
  db.leaves_of(id).all(leave => leave.back <= today)
}

// The leaves that are new or changed, and aren't over.
fn newly_arranged(was: Leaves?, now: Leaves?, today: Day) -> List<Leave> {
  earlier = was?.all else []
  (now?.all else []).filter(leave => leave.back > today and not earlier.has(leave))
}

// A rule can't see which accounts have changed, so this reads them all. An office has few.
pub fn people_match_accounts(db: State, tx: Tx) -> Bool {
  accounts = tx.members.list().items
  working = db.people.all().values().count(person => not person.has_left)
  accounts.all(account => db.people.get(account.id)?.has_left == account.disabled)
    and accounts.count(account => not account.disabled) == working
}

fn is_clerk(tx: Tx) -> Bool { tx.role == Role.clerk.rank }

fn date_of(tx: Tx, db: State) -> Day? {
  db.zone.read(zone_key, it => it.to_local(tx.now).date.day_number())
}

fn added_move(was: File?, now: File?) -> Move? {
  journey = (try now).journey
  if was?.journey.moves.size == journey.moves.size { none } else { journey.latest() }
}

fn place_of(file: File?) -> Place? { (try file).journey.place() }
