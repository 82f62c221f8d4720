// The dialogs in which a director records a leave, and changes one.
import editing { Draft }
import locale
import widgets/combobox
import widgets/dialog
import ../../src/officers { Officer }
import ../../src/roster { Booking, Terms }
import ./layout { Field, PersonField }
import ./people_options

pub view RecordDialog(working: List<Officer>, on.close) {
  <dialog.AlertDialog aria-label="New leave" on.close={on.close()}>
    <form
      on.submit={
        // allow(unchecked-edit): it adds a leave, and every field starts blank.
        await Server.roster.record(form)
        on.close()
      }
    >
      <hgroup>
        <h2>"Record leave"</h2>
        <p>"Nothing can be sent to them meanwhile, and the stand-in can take over their files."</p>
      </hgroup>
      <NamedPersonField label="Whose leave" name="officer" working={working}/>
      <Field label="First day" name="first" type="date" required/>
      <Field label="Day of return" name="back" type="date" required/>
      <NamedPersonField label="Stand-in" name="stand_in" working={working}/>
      <footer>
        <button type="button" on.click={on.close()}>"Cancel"</button>
        <button class="primary">"Record"</button>
      </footer>
    </form>
  </dialog.AlertDialog>
}

view NamedPersonField(label: Str, name: HtmlName, working: List<Officer>) {
  var typed = ""

  <PersonField label={label} id={name}>
    <combobox.SearchableSelect
      id={name}
      name={name}
      options={people_options.matching(working, @typed)}
      mode={:auto_highlight}
      no_options="Nobody here has that name or post."
      not_an_option="Choose someone from the list."
      placeholder="A name or a post"
      required
      on.search={@typed = value}
    />
  </PersonField>
}

pub view ChangeDialog(booking: Booking, working: List<Officer>, on.close) {
  var draft = Draft.of(Terms { back: booking.back, stand_in: booking.stand_in.id })
  var typed = ""

  <dialog.AlertDialog aria-label="Change of leave" on.close={on.close()}>
    <form
      edits={edit @draft}
      key={booking.id}
      on.submit={
        await Server.roster.change(booking.officer.id, booking.first, form)
        on.close()
      }
    >
      <hgroup>
        <h2>"Change {booking.officer.name}'s leave"</h2>
        <p>"Its first day is {locale.date(booking.first)}."</p>
      </hgroup>
      <Field label="Day of return" type="date" value={edit @draft.back} required/>
      <PersonField label="Stand-in" id="stand_in">
        <combobox.SelectField
          id="stand_in"
          value={edit @draft.stand_in}
          options={people_options.matching(working, @typed)}
          saved={people_options.of(booking.stand_in)}
          mode={:auto_highlight}
          no_options="Nobody here has that name or post."
          not_an_option="Choose someone from the list."
          required
          on.search={@typed = value}
        />
      </PersonField>
      <footer>
        <button type="button" on.click={on.close()}>"Cancel"</button>
        <button class="primary">"Save"</button>
      </footer>
    </form>
  </dialog.AlertDialog>
}
