// What the server saves, and the rules that it follows. Rows are held in memory, and each change is
// synced to a log on disk before the reply is sent.
import unicode
import zone { Zone }
import server/members
import server/private_rows { Private }
import server/saved_state
import server/store
import ../share/cover { Cover, FileNumber }
import ../share/nameplate { Nameplate }
import ../share/purpose { Note }
import ../share/roles { Role }
import ../share/spelling
import ./journey { Day, Journey }
import ./leave { Leave, Leaves }
import ./rules

// `has_left` says whether their account is disabled or gone, so that queries can read it.
pub data Person { plate: Nameplate, has_left: Bool = false }

pub type DeskLimit = Int where 1 <= it <= 365, "Choose from 1 to 365 days."

// A change to a file's cover. `move_count` is how many moves the file had made, which places it
// among them whatever the clock said. `by`, `at` and `day` are as for a move.
pub data Correction { was: Cover, now: Cover, move_count: Int, by: Text, at: Moment, day: Day }

// The corrections have the earliest first. They're kept out of the journey, so no count sees them.
pub data File { cover: Cover, journey: Journey, corrections: List<Correction> = [] }

// The numbers that it used to have and hasn't now, with the latest first.
pub fn File.former_numbers(self) -> List<FileNumber> {
  // The claim about the numbers that are given out goes by this.
  claim every it in @corrections {
    is_same_number(it.was.number, @cover.number) or result.has(it.was.number)
  }

  @corrections.reversed()
    .filter(it => not is_same_number(it.was.number, @cover.number))
    .map(it => it.was.number)
}

// `former` has the numbers that a file used to have. `tray` finds the files that someone
// holds, has sent or has been sent, and `open` has all but the closed ones.
pub data FileIndexes {
  number: store.Index<Text>,
  former: store.Index<Text>,
  tray: store.Index<Text>,
  open: store.Index<Bool>,
}

pub FileIndexes is store.Indexes<Text, File> {
  fn add_keys(edit self, _id: Text, file: File) {
    @number.add(number_key(file.cover.number))
    add_former_numbers(edit @former, file)
    place = file.journey.place()
    if place != :closed { @open.add(true) }
    match place {
      :on_desk(holder) => @tray.add(holder)
      :in_transit(sender, recipient) => {
        @tray.add(sender)
        @tray.add(recipient)
      }
      :closed => {}
    }
  }
}

fn add_former_numbers(edit index: store.Index<Text>, file: File) {
  claim every number in file.former_numbers() { index.has(number_key(number)) }

  numbers = file.former_numbers()
  for done, number in numbers {
    invariant every earlier in numbers[..done] { index.has(number_key(earlier)) }

    index.add(number_key(number))
  }
}

pub fn is_same_number(a: Str, b: Str) -> Bool { a == b or number_key(a) == number_key(b) }

// Two numbers are the same if they read the same, whatever their capitals, invisible marks and
// amount of space.
fn number_key(number: Str) -> Text {
  unicode.name_key(unicode.words(spelling.visible(number)).join(" "))
}

pub type State {
  pub people: store.Table<Text, Person> = store.Table(),                            // by account id
  pub files: store.Table<Text, File, store.InMemory, FileIndexes> = store.Table(),  // by id

  // By file id and the index of the move that it was sent with. A note's owner is its file.
  pub notes: store.Table<(Text, Int), Private<Note>> = store.Table(),
  pub desk_limit: DeskLimit = 7,                          // in days
  pub leaves: store.Table<Text, Leaves> = store.Table(),  // by account id

  // The office's time zone, in one row. It isn't saved, since each start reads it from TZ.
  pub zone: store.Table<Int, Zone, store.Unsaved> = store.Table(),
}

pub const zone_key = 0

pub fn State.has_left(self, id: Str) -> Bool {
  claim result == (@people.row(id) is some(person) and person.has_left)

  @people.get(id)?.has_left == true
}

pub fn State.leaves_of(self, id: Str) -> List<Leave> { @leaves.get(id)?.all else [] }

// The leave that someone is on that day, if any.
pub fn State.leave_on(self, id: Str, day: Day) -> Leave? {
  // The rules and the mutations both go by this.
  claim (result is not none) == @is_on_leave(id, day)
  claim every who: Text { (result?.stand_in == who) == @stands_in(who, id, day) }
  claim if result is some(leave) {
    @leaves.row(id) is some(row) and row.all.has(leave) and leave.first <= day < leave.back
  }

  try @leaves.read(id, row => row.all.first_where(leave => leave.covers(day)).map(it => copy it))
}

pub spec fn State.is_on_leave(self, id: Str, day: Int) -> Bool {
  @leaves.row(id) is some(row) and any leave in row.all { leave.first <= day < leave.back }
}

pub spec fn State.stands_in(self, who: Str, for_whom: Str, day: Int) -> Bool {
  @leaves.row(for_whom) is some(row)
    and any leave in row.all { leave.first <= day < leave.back and leave.stand_in == who }
}

// The leaves for which someone is the stand-in.
pub fn State.leaves_covered_by(self, id: Str) -> List<Leave> {
  claim every leave in result {
    leave.stand_in == id and any who: Text { @leaves.row(who) is some(row) and row.all.has(leave) }
  }

  claim every who: Text {
    if @leaves.row(who) is some(row) {
      every leave in row.all { leave.stand_in != id or result.has(leave) }
    }
  }

  @leaves.all().values().flat_map(row => row.all.filter(leave => leave.stand_in == id))
}

pub spec fn State.is_open(self, id: Str) -> Bool {
  @files.row(id) is some(file) and file.journey.place() != :closed
}

// Each has its id.
pub spec fn State.open_files(self) -> [(Text, File)] {
  @files.entries().filter(((_, file)) => file.journey.place() != :closed)
}

// Each has its id. There's at most one, unless an earlier version saved two that read the same.
pub fn State.files_numbered(self, number: Str) -> List<(Text, File)> {
  @files.all_with_key(it => it.number, number_key(number)).to_list()
}

// Each has its id, and they're in the order that they were opened.
pub fn State.files_formerly_numbered(self, number: Str) -> List<(Text, File)> {
  claim every id: Text {
    if @files.row(id) is some(file) and (any former in file.former_numbers() { former == number }) {
      result.any(it => it.0 == id)
    }
  }

  @files.all_with_key(it => it.former, number_key(number)).to_list()
}

pub State is store.Tables

pub const database = saved_state.Database<State>.new()

// Users sign in with an email address that they've shown is theirs. Their session is in a cookie.
pub const store_options: saved_state.Options = saved_state.Options {
  members: members.Options {
    token_transport: :cookie,
    names: :confirmed_emails,
    // So that a director who leaves can be removed by their successor.
    top_role: Role.director.rank,
  },
}

pub State is saved_state.Stored {
  keeps_members = true
  keeps_jobs = true
  staff_role = Role.director.rank  // The lowest rank for an export that takes `Staff`.

  // This runs after every change, whichever mutation, job or sign-up made it. If a rule is broken,
  // nothing is saved. To add a rule, copy one of these, and test it in state.tests.
  fn rules(before: State, after: State, edit tx: saved_state.Tx) {
    // A new table won't compile until it's listed here. Give it a rule, or write `name: _`.
    State { people, files, notes, desk_limit, leaves, zone } = after

    kept_staffing = tx.keeps_rule(
      "only a director changes who works here",
      people.all_changes(before.people, (_, _, _) => tx.role == Role.director.rank),
    )
    proved require kept_staffing

    kept_names = tx.keeps_rule(
      "nobody's name is removed",
      people.all_changes(before.people, (_, _, new_person) => new_person is not none),
    )
    proved require kept_names

    kept_limit = tx.keeps_rule(
      "only a director sets the desk limit",
      desk_limit == before.desk_limit or tx.role == Role.director.rank,
    )
    proved require kept_limit

    kept_roster = tx.keeps_rule(
      "only a director records or changes leave",
      leaves.all_changes(before.leaves, (_, _, _) => tx.role == Role.director.rank),
    )
    proved require kept_roster

    kept_past = tx.keeps_rule(
      "whether a past night was on leave never changes",
      leaves.all_changes(
        before.leaves,
        (_, was, now) => rules.keeps_past_nights(was, now, tx, before),
      ),
    )
    proved require kept_past

    kept_pairing = tx.keeps_rule(
      "a leave and its stand-in are for different people who work here",
      leaves.all_changes(
        before.leaves,
        (id, was, now) => rules.is_between_colleagues(id, was, now, tx, after),
      ),
    )
    proved require kept_pairing

    kept_presence = tx.keeps_rule(
      "nobody is on leave on a day when they stand in",
      leaves.all_changes(
        before.leaves,
        (id, was, now) => rules.keeps_stand_ins_here(id, was, now, tx, after),
      ),
    )
    proved require kept_presence

    kept_leaving = tx.keeps_rule(
      "someone's leave ends when they're marked as having left",
      people.all_changes(
        before.people,
        (id, was, now) => rules.ends_leavers_leave(id, was, now, tx, after),
      ),
    )
    proved require kept_leaving

    kept_history = tx.keeps_rule(
      "a file's history is only added to",
      files.all_changes(before.files, (_, was, now) => rules.only_adds_history(was, now)),
    )
    proved require kept_history

    kept_signature = tx.keeps_rule(
      "a move has its maker's name and its own time",
      files.all_changes(before.files, (_, was, now) => rules.is_signed_and_timed(was, now, tx)),
    )
    proved require kept_signature

    kept_date = tx.keeps_rule(
      "a move has the date that it's made on, in the office's time zone",
      files.all_changes(before.files, (_, was, now) => rules.has_todays_date(was, now, tx, before)),
    )
    proved require kept_date

    // Nothing changes the zone once it's set. Zones have no `==`, so this is only proved.
    if not tx.skips_proof {
      proved require if before.zone.has(zone_key) { identical(zone, before.zone) }
    }

    kept_opening = tx.keeps_rule(
      "only a registry clerk opens a file",
      files.all_changes(before.files, (_, was, now) => rules.is_opened_by_clerk(was, now, tx)),
    )
    proved require kept_opening

    kept_sending = tx.keeps_rule(
      "only its holder sends a file",
      files.all_changes(before.files, (_, was, now) => rules.is_sent_by_holder(was, now, tx)),
    )
    proved require kept_sending

    kept_addressing = tx.keeps_rule(
      "a file is sent to someone else who works here",
      files.all_changes(
        before.files,
        (_, was, now) => rules.is_sent_to_colleague(was, now, tx, after),
      ),
    )
    proved require kept_addressing

    kept_absence = tx.keeps_rule(
      "nothing is sent to someone on leave",
      files.all_changes(
        before.files,
        (_, was, now) => rules.is_sent_to_someone_here(was, now, tx, after),
      ),
    )
    proved require kept_absence

    kept_receiving = tx.keeps_rule(
      "only its recipient receives a file",
      files.all_changes(
        before.files,
        (_, was, now) => rules.is_received_by_recipient(was, now, tx),
      ),
    )
    proved require kept_receiving

    kept_taking_back = tx.keeps_rule(
      "only its sender takes a file back, before it's received",
      files.all_changes(before.files, (_, was, now) => rules.is_taken_back_by_sender(was, now, tx)),
    )
    proved require kept_taking_back

    kept_closing = tx.keeps_rule(
      "only a registry clerk closes a file, from their own desk",
      files.all_changes(before.files, (_, was, now) => rules.is_closed_by_clerk(was, now, tx)),
    )
    proved require kept_closing

    kept_reopening = tx.keeps_rule(
      "only a registry clerk reopens a closed file",
      files.all_changes(before.files, (_, was, now) => rules.is_reopened_by_clerk(was, now, tx)),
    )
    proved require kept_reopening

    kept_recovering = tx.keeps_rule(
      "only a registry clerk recovers a file, from those who have left",
      files.all_changes(
        before.files,
        (_, was, now) => rules.is_recovered_from_leavers(was, now, tx, before),
      ),
    )
    proved require kept_recovering

    kept_taking_over = tx.keeps_rule(
      "only that day's stand-in takes a file over, from whoever it was waiting on",
      files.all_changes(
        before.files,
        (_, was, now) => rules.is_taken_over_by_stand_in(was, now, tx, before),
      ),
    )
    proved require kept_taking_over

    kept_cover = tx.keeps_rule(
      "only a registry clerk writes on a cover",
      files.all_changes(before.files, (_, was, now) => rules.is_corrected_by_clerk(was, now, tx)),
    )
    proved require kept_cover

    kept_corrections = tx.keeps_rule(
      "a correction is never changed or removed",
      files.all_changes(before.files, (_, was, now) => rules.keeps_corrections(was, now)),
    )
    proved require kept_corrections

    kept_record = tx.keeps_rule(
      "each change to a cover is recorded as it was made",
      files.all_changes(
        before.files,
        (_, was, now) => rules.records_cover_change(was, now, tx, before),
      ),
    )
    proved require kept_record

    goes_with_sending = notes.all_changes(before.notes, ((file_id, index), was, now) => {
      was is none
        and now?.owner == file_id
        and rules.adds_sending_at(index, before.files.get(file_id), files.get(file_id))
    })

    kept_notes =
      tx.keeps_rule("a note is written as its file is sent, and never changed", goes_with_sending)
    proved require kept_notes

    // This isn't a unique index, since earlier versions could save two numbers that read the same.
    tx.guard_rule(
      "no file is given another's number",
      files.all_new_values(
        before.files,
        file => file.cover.number,
        number => after.files_numbered(number).size == 1,
      ),
    )

    tx.guard_rule(
      "someone has left just when their account is disabled or gone",
      rules.people_match_accounts(after, tx),
    )
  }
}
