// The director's view of the whole office.
import icons { Icon }
import locale
import extra/data_table
import ../../share/status { Status }
import ../../src/absences { Absence }
import ../../src/overview { DeskLoad, Wait }
import ./layout { LateBadge, NeedsStandInBadge, Shell }
import ./limit_dialog { LimitDialog }
import ./wording

view OverviewScreen() at "/overview" in Shell {
  live office = await Server.overview.get()
  var is_setting_limit = false

  <title>"Overview"</title>
  <header>
    <hgroup><h1>"Overview"</h1><p>"Where the open files are waiting."</p></hgroup>
    <button on.click={@is_setting_limit = true}>
      <Icon name={icons.timer}/>
      "Desk limit: {wording.days(@office.limit)}"
    </button>
  </header>
  if @is_setting_limit {
    <LimitDialog limit={@office.limit} on.close={@is_setting_limit = false}/>
  }
  <dl class="stats">
    <div>
      <dt><a href="/files?filter={filter_for(it => it != :closed)}">"Open files"</a></dt>
      <dd>"{@office.on_desks + @office.in_transit}"</dd>
    </div>
    <div id="over-limit">
      <dt><a href="/files?filter=flag:over_limit&sort=-days_there">"Over the limit"</a></dt>
      <dd class.danger={@office.over_limit > 0}>"{@office.over_limit}"</dd>
    </div>
    <div>
      <dt><a href="/files?filter={filter_for(it => it.is_in_transit)}">"In transit"</a></dt>
      <dd>"{@office.in_transit}"</dd>
    </div>
    <div id="late">
      <dt><a href="/files?filter=flag:late">"Late"</a></dt>
      <dd class.danger={@office.late > 0}>"{@office.late}"</dd>
    </div>
    <div>
      <dt><a href="/bouncing">"Bouncing now"</a></dt>
      <dd class.danger={@office.bouncing > 0}>"{@office.bouncing}"</dd>
    </div>
  </dl>
  if not @office.on_leave.is_empty() { <OnLeave absences={@office.on_leave}/> }
  <div class="columns">
    <section id="longest-on-desks">
      <h2>"Longest on one desk"</h2>
      <Waits waits={@office.longest_on_desks} empty="No file is on a desk."/>
    </section>
    <section id="longest-in-transit">
      <h2>"Longest in transit"</h2>
      <Waits
        waits={@office.longest_in_transit}
        empty="Every file that was sent has been received."
      />
    </section>
  </div>
  <section>
    <hgroup>
      <h2>"Desks"</h2>
      <p>"The days are for the files on each desk now, over all of their visits to it."</p>
    </hgroup>
    <Desks desks={@office.desks}/>
  </section>
}

// The register's filter for the statuses that a figure counts.
fn filter_for(is_counted: fn(Status) -> Bool) -> Text {
  Status.all.filter(it => is_counted(it)).map(it => "status:{it.name}").join(",")
}

view OnLeave(absences: List<Absence>) {
  <section id="on-leave">
    <h2>"On leave"</h2>
    <ul class="list">
      for absence in absences key absence.officer.id {
        <li>
          <div class="two-lines">
            <a class="subject" href="/desks/{absence.officer.id}">{absence.officer.name}</a>
            <small>"Back on {locale.date(absence.back)}"</small>
          </div>
          if absence.stand_in.has_left {
            <a href="/leave"><NeedsStandInBadge/></a>
          } else {
            <span>"{absence.stand_in.name} is standing in"</span>
          }
        </li>
      }
    </ul>
  </section>
}

view Waits(waits: List<Wait>, empty: Str) {
  if waits.is_empty() { <p class="empty">{empty}</p> }
  <ol class="list">
    for wait in waits key wait.file.id {
      <li class="wait">
        <div class="two-lines">
          <a class="subject" href="/files/{wait.file.id}">{wait.file.cover.subject}</a>
          <small>{wording.place(wait.file.whereabouts)}</small>
        </div>
        if wait.file.is_late { <LateBadge/> }
        <strong class.danger={wait.is_over_limit or wait.file.is_late}>
          {wording.days(wait.days)}
        </strong>
      </li>
    }
  </ol>
}

view Desks(desks: List<DeskLoad>) {
  live columns = [
    data_table.column("officer.name", "Officer"),
    data_table.column("days", "Days in all"),
    data_table.column("files", "Files"),
    data_table.column("longest", "Longest, in days"),
    data_table.column("to_receive", "To receive"),
    data_table.column("late", "Late to receive"),
  ]
  live table = data_table.table(desks, it => it.officer.id, @columns, default_sort: "-days")
  live most = max(1, desks.map(it => it.days).max() else 0)

  <data_table.Table table={@table} label="Desks">
    view cell(desk, field) {
      match field {
        "officer.name" => {
          <div class="two-lines">
            <a class="row-link subject" href="/desks/{desk.officer.id}">
              {wording.name(desk.officer)}
            </a>
            <small>{desk.officer.post}</small>
          </div>
        }
        "days" => {
          <span class="load">
            <span class="track wide-only">
              <span style.width="{desk.days * 100 / @most}%"></span>
            </span>
            <span class="figure">"{desk.days}"</span>
          </span>
        }
        "late" => <span class.danger={desk.late > 0}>"{desk.late}"</span>
        else => "{@table.cell_text(desk, field)}"
      }
    }
  </data_table.Table>
  if @table.page_count > 1 { <data_table.Footer table={@table}/> }
}
