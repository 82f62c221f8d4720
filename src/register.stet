// The register lists every file, a page at a time.
import calls
import fields
import time
import extra/data_table { Query, ServerPage }
import extra/text_order
import server/backend { Now, User }
import ../share/cover { Cover, FileNumber }
import ../share/flag { Flag }
import ../share/spelling
import ../share/status { Status }
import ./access
import ./access { Caller }
import ./calendar
import ./days
import ./desk_limit
import ./journey { Day, Journey, Place }
import ./note_search { FoundNote }
import ./officers
import ./search { FoundBy, Search, is_found_without_note }
import ./state { File, State, is_same_number }

// `desk` is the name of whoever has the file, or is to receive it. `days_there` is its total with
// them over every visit, and is none unless it's on their desk. `formerly` is the number that it
// was found by, if that's one that it used to have. `note` is none unless it took a note to find
// it.
pub data Line {
  key id: Text,
  cover: Cover,
  formerly: FileNumber?,
  note: FoundNote?,
  status: Status,
  flag: Flag?,
  desk: Text,
  days_there: Int?,
  age: Int,
  opened: time.Date,
}

pub Line is fields.Fields

export query list(user: User, db: State, now: Now, query: Query) -> ServerPage<Line> {
  claim if succeeds {
    every it in result.rows { it.is_right(db, calendar.day(db, now)) }
  }

  claim if succeeds {
    every it in result.rows { it.keeps_notes(db, user.id, user.role, query.search) }
  }

  query.page_of(lines(db, access.reader(user), query, calendar.day(db, now)))
}

const finder_size = 8

// The files that are found without a note, and then the newest that are found by one. Notes are
// slow to search, so this stops as soon as it has enough.
export query find(user: User, db: State, now: Now, typed: Text) -> List<Line> {
  claim if succeeds {
    every it in result { it.is_right(db, calendar.day(db, now)) }
  }

  // What's found without a note keeps its place, and any other line has a note that the user may
  // read.
  claim if succeeds and not spelling.standard(typed).is_blank() {
    plain = found_without_notes(db, access.reader(user), Search(typed), calendar.day(db, now))
    plain.size <= result.size <= 8
      and result[..plain.size] == plain[..]
      and (every it in plain { it.note is none })
      and every it in result[plain.size..] {
        it.note is not none and access.is_for_notes(db, user.id, user.role, it.id)
      }
  }

  search = Search(typed)
  if search.standard.is_blank() { return [] }
  check_size(db, search)
  (caller, today) = (access.reader(user), calendar.day(db, now))
  var found = found_without_notes(db, caller, search, today)
  add_newest(
    edit found,
    db,
    caller,
    today,
    (id, file) => search.finds_by_note(db, caller, id, file),
  )
  found
}

// The file that has just that number, then those that used to, and then the newest that match.
fn found_without_notes(db: State, caller: Caller, search: Search, today: Day) -> List<Line> {
  number = search.standard
  present = access.files_numbered(db, caller, number)
    .map(((id, file)) => { line(db, id, file, :cover, today) })

  former = access.files_formerly_numbered(db, caller, number).map(((id, file)) => {
    as_written = file.former_numbers().first_where(it => is_same_number(it, number))
    line(db, id, file, :former_number(as_written else panic("it had that number")), today)
  })

  var found = present + former.reversed()
  found.truncate(finder_size)
  add_newest(edit found, db, caller, today, (_, file) => search.finds_without_notes(file))
  found
}

// Fills any places that are left with the newest files that `finds` finds. It isn't asked about a
// file that's already listed, nor about any once the places are filled.
fn add_newest(
  edit found: List<Line>,
  db: State,
  caller: Caller,
  today: Day,
  finds: fn(Str, File) -> FoundBy?,
) {
  for row in access.files(db, caller).reversed() {
    if found.size >= finder_size { break }
    if found.any(it => it.id == row.key()) { continue }
    file = row.value()
    found_by = finds(row.key(), file) else continue
    found.push(line(db, row.key(), file, found_by, today))
  }
}

// Every file that matches, in the order that was asked for.
pub fn lines(db: State, caller: Caller, query: Query, today: Day) -> List<Line> {
  claim if succeeds {
    every it in result { it.is_right(db, today) }
  }

  claim if succeeds {
    every it in result { it.keeps_notes(db, caller.id, caller.rank, query.search) }
  }

  // With no filter, no file that's found without a note is left out.
  claim if succeeds and is_unfiltered(query) {
    every id: Text {
      if db.files.row(id) is some(saved) and is_found_without_note(saved, query.search) {
        result.any(it => it.id == id)
      }
    }
  }

  search = Search(query.search)
  check_size(db, search, filter_and_sort_size: query.filter.size + query.sort.size)
  (statuses, desks) = (query.filter_values("status"), query.filter_values("desk"))
  (kinds, flags) = (query.filter_values("cover.kind"), query.filter_values("flag"))
  var found = List<Line>()
  for row in access.files(db, caller) {
    invariant every it in found { it.is_right(db, today) }
    invariant every it in found { it.keeps_notes(db, caller.id, caller.rank, query.search) }

    invariant if is_unfiltered(query) {
      every id: Text {
        if db.files.row(id) is some(saved) and is_found_without_note(saved, query.search) {
          found.any(it => it.id == id) or _rest.rows_left().has(id)
        }
      }
    }

    file = row.value()
    place = file.journey.place()
    is_wanted = passes(statuses, status(db, place).name)
      and passes(desks, place.waiting_on() else "")
      and passes(kinds, file.cover.kind.name)
    if not is_wanted { continue }
    found_by = search.finds_without_notes(file)
      else search.finds_by_note(db, caller, row.key(), file)
      else continue
    shown = line(db, row.key(), file, found_by, today)
    if passes(flags, shown.flag?.name else "") { found.push(shown) }
  }

  order = query.order("-opened")
  sort(edit found, order.field)
  if order.is_descending { found.reverse() }
  found
}

// Reading a query takes time that grows with the square of its size. This leaves room to search for
// a whole cover, with every box ticked. A search is measured in characters, as a cover is, since
// its standard spelling may have more bytes than were typed.
fn check_size(db: State, search: Search, filter_and_sort_size: Int = 0) {
  if search.standard.char_count() + filter_and_sort_size > 2_000 + 50 * db.people.size() {
    fail calls.invalid("That's too much to search for.")
  }
}

fn passes(ticked: [Text], value: Str) -> Bool { ticked.is_empty() or ticked.has(value) }

// The lines start in the order that they were opened, which so settles any tie.
fn sort(edit found: List<Line>, field: Str) {
  claim is_permutation(found, old found)

  match field {
    "cover.subject" => found.sort_by(it => text_order.sort_key(it.cover.subject))
    "cover.number" => found.sort_by(it => text_order.sort_key(it.cover.number))
    "cover.kind" => found.sort_by(it => it.cover.kind.label)
    "status" => found.sort_by(it => Int(it.status))
    "desk" => found.sort_by(it => text_order.sort_key(it.desk))
    "days_there" => found.sort_by(it => it.days_there else -1)
    "age" => found.sort_by(it => it.age)
    else => {}
  }
}

fn line(db: State, id: Str, file: File, found_by: FoundBy, today: Day) -> Line {
  place = file.journey.place()
  days_there: Int? = if place is :on_desk(holder) {
    days.tally(file.journey, today).days_with(holder)
  } else {
    none
  }

  Line {
    id,
    cover: file.cover,
    formerly: if found_by is :former_number(number) { number } else { none },
    note: if found_by is :note(note) { note } else { none },
    status: status(db, place),
    flag: flag(db, file.journey, days_there, today),
    desk: place.waiting_on().map(desk => officers.find(db, desk).name) else "",
    days_there,
    age: days.age(file.journey, today),
    opened: time.Date.from_day_number(file.journey.moves[0].day),
  }
}

fn status(db: State, place: Place) -> Status {
  is_stranded = access.is_stranded(db, place)
  match place {
    :on_desk(_) => if is_stranded { :left_behind } else { :on_desk }
    :in_transit(_, _) => if is_stranded { :left_in_transit } else { :in_transit }
    :closed => :closed
  }
}

fn flag(db: State, journey: Journey, days_there: Int?, today: Day) -> Flag? {
  if desk_limit.is_late(db, journey, today) { return :late }
  if desk_limit.is_over(db, try days_there) { :over_limit } else { none }
}

// ## For proofs

spec fn Line.is_right(self, db: State, today: Day) -> Bool {
  saved = db.files.row(@id) else return false
  @cover == saved.cover
    and @shows_place(db, saved.journey.place())
    and (@flag == :late) == desk_limit.is_overdue(db, saved.journey, today)
    and (@flag == :over_limit) == (@days_there is some(total) and total > db.desk_limit)
    and @age == days.age(saved.journey, today)
    and if saved.journey.place() is :on_desk(holder) {
      @days_there is some(there) and there == days.days_at(:desk(holder), saved.journey, today)
    } else {
      @days_there is none
    }
}

// A line has a note just when its file isn't found without one, and only for someone who may read
// it. So nobody else gets a line that they wouldn't get if there were no notes.
spec fn Line.keeps_notes(self, db: State, user_id: Str, rank: Int, typed: Str) -> Bool {
  saved = db.files.row(@id) else return false
  (@note is none) == is_found_without_note(saved, typed)
    and (@note is none or access.is_for_notes(db, user_id, rank, @id))
}

spec fn is_unfiltered(query: Query) -> Bool {
  ["status", "desk", "cover.kind", "flag"].all(field => query.filter_values(field).is_empty())
}

// Nobody is sent to look for a file on a desk that it isn't on.
spec fn Line.shows_place(self, db: State, place: Place) -> Bool {
  @status.is_on_desk == (place is :on_desk(_))
    and @status.is_in_transit == (place is :in_transit(_, _))
    and match place {
      :on_desk(who) | :in_transit(_, who) =>
        db.people.row(who) is some(person) and @desk == person.plate.name
      :closed => @desk == ""
    }
}
