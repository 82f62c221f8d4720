// The finder shows the few files that a search is likeliest to mean. It's asked at each keystroke,
// so it stops looking as soon as it has enough.
import ./access
import ./access { Caller }
import ./journey { Day }
import ./register_line
import ./register_line { Line }
import ./search { FoundBy, Search }
import ./state { File, State, is_same_number }

const most_lines = 8

// The files that are found by a note come last, and get only the places that are left.
pub fn lines(db: State, caller: Caller, search: Search, today: Day) -> List<Line> {
  var found = found_without_notes(db, caller, search, today)
  fill_up(edit found, db, caller, today, (id, file) => search.finds_by_note(db, caller, id, file))
  found
}

// The file that has just that number, then those that used to, and then the newest that match.
pub fn found_without_notes(db: State, caller: Caller, search: Search, today: Day) -> List<Line> {
  claim result.size <= 8 and every it in result { it.is_right(db, today) and it.note is none }

  number = search.standard
  present = access.files_numbered(db, caller, number)
    .map(((id, file)) => register_line.of(db, id, file, :cover, today))
  former = access.files_formerly_numbered(db, caller, number).map(((id, file)) => {
    as_written = file.former_numbers().first_where(it => is_same_number(it, number))
      else panic("the file used to have that number")
    register_line.of(db, id, file, :former_number(as_written), today)
  })

  var found = present + former.reversed()
  found.truncate(most_lines)
  fill_up(edit found, db, caller, today, (_, file) => search.finds_without_notes(file))
  found
}

// Gives the places that are left to the newest files that `finds` finds. It isn't asked about a
// file that's already listed.
inline fn fill_up(
  edit found: List<Line>,
  db: State,
  caller: Caller,
  today: Day,
  finds: fn(Str, File) -> FoundBy?,
) {
  spec above = found
  for row in access.files(db, caller).reversed() {
    invariant above.size <= found.size <= max(above.size, most_lines)
    invariant found[..above.size] == above[..]
    invariant every it in found[above.size..] {
      it.is_right(db, today)
        and db.files.row(it.id) is some(saved)
        and finds(it.id, saved) is some(by)
        and (it.note is not none) == (by is :note(_))
    }

    if found.size >= most_lines { break }
    if found.any(it => it.id == row.key()) { continue }
    file = row.value()
    found_by = finds(row.key(), file) else continue
    found.push(register_line.of(db, row.key(), file, found_by, today))
  }
}
