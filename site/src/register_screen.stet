// Every file, to search, filter and sort. The address keeps what was asked for.
import icons { Icon }
import locale
import extra/data_table
import extra/data_table { Column, FilterOption, Query }
import ../../share/cover { Kind }
import ../../share/flag { Flag }
import ../../share/status { Status }
import ../../src/officers { Officer }
import ../../src/register
import ../../src/register_line { Line }
import ./found_note { NoteLine }
import ./layout { LateBadge, Shell }
import ./wording

view RegisterScreen(
  edit search: Text = "",
  edit filter: Text = "",
  edit sort: Text = "",
  edit page: Int = 1,
  edit page_size: Int = 25,
) at "/files" in Shell {
  live found = await Server.register.list(Query {
    search: @search,
    filter: @filter,
    sort: @sort,
    page: @page,
    page_size: @page_size,
  })

  live everyone = await Server.officers.all()
  live query = Query {
    search: @search,
    filter: @filter,
    sort: @sort,
    page: @page,
    page_size: @page_size,
  }

  live table = data_table.table(
    @found.rows,
    line => line.id,
    columns(@everyone),
    @query,
    default_sort: "-opened",
    server_total: @found.total,
    is_loading: @found.query != @query,
    on.query: (@search, @filter, @sort, @page, @page_size) = value.parts(),
  )

  <title>"Register"</title>
  <header>
    <hgroup>
      <h1>"Register"</h1>
      <p>"Where every file is. “Days there” adds up all of its visits to that desk."</p>
    </hgroup>
    <a
      class="button wide-only"
      href="/register.csv?search={@search}&filter={@filter}&sort={@sort}"
      download=""
    >
      <Icon name={icons.download}/>
      "Download"
    </a>
  </header>
  <data_table.DataTable
    table={@table}
    label="Files"
    empty="No files have been opened yet."
    cell={Cell}
  />
}

fn columns(everyone: [Officer]) -> List<Column> {
  desks = everyone.map(it => FilterOption { value: it.id, label: wording.name(it) })
  statuses = Status.all.map(it => FilterOption { value: it.name, label: it.label })
  kinds = Kind.all.map(it => FilterOption { value: it.name, label: it.label })
  flags = Flag.all.map(it => FilterOption { value: it.name, label: it.label })
  [
    data_table.column("cover.subject", "Subject", cell_class: "wrap"),
    data_table.column("cover.number", "Number"),
    data_table.column("cover.kind", "Kind", options: kinds, hidden: true),
    data_table.column("status", "Status", options: statuses),
    data_table.column("flag", "Flag", sortable: false, options: flags, hidden: true),
    data_table.column("desk", "Desk", options: desks),
    data_table.column("days_there", "Days there", numeric: true),
    data_table.column("age", "Age", numeric: true),
    data_table.column("opened", "Opened", cell_class: "wide-only"),
  ]
}

view Cell(line: Line, field: Text) {
  match field {
    "cover.subject" => {
      <div class="two-lines">
        <a class="row-link subject" href="/files/{line.id}">{line.cover.subject}</a>
        <small>{line.cover.applicant}</small>
        if line.note is some(note) { <NoteLine note={note}/> }
      </div>
    }
    "cover.number" => {
      <div class="two-lines">
        <span>{line.cover.number}</span>
        if line.formerly is some(number) { <small>"formerly {number}"</small> }
      </div>
    }
    "cover.kind" => "{line.cover.kind.label}"
    "status" => {
      <span class="badge {tone(line.status)}">{line.status.label}</span>
      if line.flag == :late { " " <LateBadge/> }
    }
    "flag" => if line.flag is some(flag) { "{flag.label}" }
    "desk" => if line.status.is_in_transit { "To {line.desk}" } else { "{line.desk}" }
    "days_there" => if line.days_there is some(days) { "{days}" }
    "age" => "{line.age}"
    else => "{locale.date(line.opened)}"
  }
}

table tone(status: Status) -> Literal {
  :on_desk                         => "primary"
  :in_transit                      => "warning"
  :left_behind or :left_in_transit => "danger"
  :closed                          => ""
}
