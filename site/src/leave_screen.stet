// The director's list of present and coming leave. For anyone else the query is refused.
import calls
import icons { Icon }
import locale
import extra/data_table
import widgets/dialog
import widgets/menus
import ../../src/officers
import ../../src/roster { Booking }
import ./layout { NeedsStandInBadge, Shell }
import ./leave_forms { ChangeDialog, RecordDialog }
import ./wording

view LeaveScreen() at "/leave" in Shell {
  live bookings = await Server.roster.list()
  live everyone = await Server.officers.all()
  live working = @everyone.filter(it => not it.has_left)
  live columns = [
    data_table.column("officer.name", "Officer", also_shows: ["officer.post"]),
    data_table.column("first", "First day"),
    data_table.column("back", "Day of return"),
    data_table.column("stand_in.name", "Stand-in"),
    data_table.actions_column("Actions"),
  ]
  live table = data_table.table(@bookings, it => it.id, @columns, default_sort: "first")
  var is_recording = false
  var changed_id: Text? = none
  live changed = @bookings.first_where(it => it.id == @changed_id)

  // A leave that's canceled and recorded again has the same id, and would open the form.
  task forget_lost_leave {
    run while @changed is none

    @changed_id = none
  }

  <title>"Leave"</title>
  <header>
    <hgroup><h1>"Leave"</h1><p>"Present and coming leave, and who stands in."</p></hgroup>
    <button class="primary" on.click={@is_recording = true}>
      <Icon name={icons.calendar_plus}/>"Record leave"
    </button>
  </header>
  <data_table.Table table={@table} label="Leave" empty="Nobody is on leave, or has any to come.">
    view cell(booking, field) {
      match field {
        "officer.name" => <div class="two-lines">
          {wording.name(booking.officer)}<small>{booking.officer.post}</small>
        </div>
        "first" => "{locale.date(booking.first)}"
        "back" => "{locale.date(booking.back)}"
        "stand_in.name" => <span>
          {wording.name(booking.stand_in)}
          if booking.needs_stand_in { " " <NeedsStandInBadge/> }
        </span>
        else => <BookingMenu booking={booking} on.change={@changed_id = booking.id}/>
      }
    }
  </data_table.Table>
  if @table.page_count > 1 { <data_table.Footer table={@table}/> }

  if @is_recording {
    <RecordDialog working={@working} on.close={@is_recording = false}/>
  }
  if @changed is some(booking) {
    <ChangeDialog booking={booking} working={@working} on.close={@changed_id = none}/>
  }
}

view BookingMenu(booking: Booking, on.change) {
  live decision = calls.deciding_on(booking)
  live which = "{booking.officer.name}'s leave from {locale.date(booking.first)}"

  action cancel() {
    skip if running

    is_sure = await dialog.confirm(
      "Cancel {@which}?",
      accept: "Cancel it",
      decline: "Keep it",
      is_destructive: true,
    )

    if is_sure { await Server.roster.cancel(@decision.seen) }
  }

  <menus.Menu class="ghost icon" aria-label="Change {@which}">
    view label() { <Icon name={icons.ellipsis}/> }
    <menus.MenuItem on.click={on.change()}>"Change return or stand-in"</menus.MenuItem>
    if booking.may_cancel {
      <menus.MenuItem on.click={cancel()}>"Cancel leave"</menus.MenuItem>
    }
  </menus.Menu>
}
