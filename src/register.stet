// The register lists every file, a page at a time, and is searched, filtered and sorted.
import extra/data_table { Query, ServerPage }
import extra/text_order
import server/backend { Now, User }
import ../share/spelling
import ./access
import ./access { Caller }
import ./calendar
import ./finder
import ./journey { Day }
import ./register_line
import ./register_line { Line }
import ./search { Search, is_found_without_note }
import ./state { State }

export query list(user: User, db: State, now: Now, query: Query) -> ServerPage<Line> {
  claim if succeeds {
    every it in result.rows { it.is_right(db, calendar.day(db, now)) }
  }

  claim if succeeds {
    every it in result.rows { it.keeps_notes(db, user.id, user.role, query.search) }
  }

  query.page_of(lines(db, access.reader(user), query, calendar.day(db, now)))
}

// For the finder, which is the search box on a tray.
export query find(user: User, db: State, now: Now, typed: Text) -> List<Line> {
  claim if succeeds {
    every it in result { it.is_right(db, calendar.day(db, now)) }
  }

  // What's found without a note keeps its place, and any other line has a note that the user may
  // read.
  claim if succeeds and not spelling.visible(typed).is_blank() {
    sought = Search(typed, longest_query(db))
    plain = finder.found_without_notes(db, access.reader(user), sought, calendar.day(db, now))
    plain.size <= result.size <= 8
      and result[..plain.size] == plain[..]
      and (every it in plain { it.note is none })
      and every it in result[plain.size..] {
        it.note is not none and access.is_for_notes(db, user.id, user.role, it.id)
      }
  }

  if spelling.visible(typed).is_blank() { return [] }
  search = Search(typed, longest_query(db))
  finder.lines(db, access.reader(user), search, calendar.day(db, now))
}

// Every file that matches, in the order that was asked for.
pub fn lines(db: State, caller: Caller, query: Query, today: Day) -> List<Line> {
  claim if succeeds {
    every it in result { it.is_right(db, today) }
  }

  claim if succeeds {
    every it in result { it.keeps_notes(db, caller.id, caller.rank, query.search) }
  }

  // With no filter, no file that's found without a note is left out.
  claim if succeeds and is_unfiltered(query) {
    every id: Text {
      if db.files.row(id) is some(saved) and is_found_without_note(saved, query.search) {
        result.any(it => it.id == id)
      }
    }
  }

  search = Search(query.search, longest_query(db) - query.filter.size - query.sort.size)
  (statuses, desks) = (query.filter_values("status"), query.filter_values("desk"))
  (kinds, flags) = (query.filter_values("cover.kind"), query.filter_values("flag"))
  var found = List<Line>()
  for row in access.files(db, caller) {
    invariant every it in found { it.is_right(db, today) }
    invariant every it in found { it.keeps_notes(db, caller.id, caller.rank, query.search) }

    invariant if is_unfiltered(query) {
      every id: Text {
        if db.files.row(id) is some(saved) and is_found_without_note(saved, query.search) {
          found.any(it => it.id == id) or _rest.rows_left().has(id)
        }
      }
    }

    file = row.value()
    place = file.journey.place()
    is_wanted = passes(statuses, register_line.status(db, place).name)
      and passes(desks, place.waiting_on() else "")
      and passes(kinds, file.cover.kind.name)
    if not is_wanted { continue }
    found_by = search.finds_without_notes(file)
      else search.finds_by_note(db, caller, row.key(), file)
      else continue
    shown = register_line.of(db, row.key(), file, found_by, today)
    if passes(flags, shown.flag?.name else "") { found.push(shown) }
  }

  order = query.order("-opened")
  sort(edit found, order.field)
  if order.is_descending { found.reverse() }
  found
}

// Reading a query takes time that grows with the square of its size. This leaves room to search for
// a whole cover, with every box ticked.
fn longest_query(db: State) -> Int { 2_000 + 50 * db.people.size() }

fn passes(ticked: [Text], value: Str) -> Bool { ticked.is_empty() or ticked.has(value) }

// The lines start in the order that they were opened, which so settles any tie.
fn sort(edit found: List<Line>, field: Str) {
  claim is_permutation(found, old found)

  match field {
    "cover.subject" => found.sort_by(it => text_order.sort_key(it.cover.subject))
    "cover.number" => found.sort_by(it => text_order.sort_key(it.cover.number))
    "cover.kind" => found.sort_by(it => it.cover.kind.label)
    "status" => found.sort_by(it => Int(it.status))
    "desk" => found.sort_by(it => text_order.sort_key(it.desk))
    "days_there" => found.sort_by(it => it.days_there else -1)
    "age" => found.sort_by(it => it.age)
    else => {}
  }
}

// ## For proofs

spec fn is_unfiltered(query: Query) -> Bool {
  ["status", "desk", "cover.kind", "flag"].all(field => query.filter_values(field).is_empty())
}
