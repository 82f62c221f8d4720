// The dialogs in which a director records a leave, and changes one.
import editing { Draft }
import locale
import widgets/dialog
import ../../src/officers { Officer }
import ../../src/roster { Booking, Terms }
import ./layout { Field }
import ./person_fields { NamedPersonField, PersonField }

pub view RecordDialog(working: List<Officer>, on.close) {
  <dialog.AlertDialog aria-label="New leave" on.close={on.close()}>
    <form
      on.submit={
        // allow(unchecked-edit): it adds a leave, and every field starts blank.
        await Server.roster.record(form)
        on.close()
      }
    >
      <hgroup>
        <h2>"Record leave"</h2>
        <p>"Nothing can be sent to them meanwhile, and the stand-in can take over their files."</p>
      </hgroup>
      <NamedPersonField label="Whose leave" name="officer" people={working}/>
      <Field label="First day" name="first" type="date" required/>
      <Field label="Day of return" name="back" type="date" required/>
      <NamedPersonField label="Stand-in" name="stand_in" people={working}/>
      <footer>
        <button type="button" on.click={on.close()}>"Cancel"</button>
        <button class="primary">"Record"</button>
      </footer>
    </form>
  </dialog.AlertDialog>
}

pub view ChangeDialog(booking: Booking, working: List<Officer>, on.close) {
  var draft = Draft.of(Terms { back: booking.back, stand_in: booking.stand_in.id })

  <dialog.AlertDialog aria-label="Change of leave" on.close={on.close()}>
    <form
      edits={edit @draft}
      key={booking.id}
      on.submit={
        await Server.roster.change(booking.officer.id, booking.first, form)
        on.close()
      }
    >
      <hgroup>
        <h2>"Change {booking.officer.name}'s leave"</h2>
        <p>"Its first day is {locale.date(booking.first)}."</p>
      </hgroup>
      <Field label="Day of return" type="date" value={edit @draft.back} required/>
      <PersonField
        label="Stand-in"
        id="stand_in"
        person={edit @draft.stand_in}
        people={working}
        saved={booking.stand_in}
      />
      <footer>
        <button type="button" on.click={on.close()}>"Cancel"</button>
        <button class="primary">"Save"</button>
      </footer>
    </form>
  </dialog.AlertDialog>
}
