// The form that's filled in to send a file, or several.
import editing { Draft }
import widgets/dialog
import ../../share/purpose { Note, Purpose }
import ../../src/absences
import ../../src/officers
import ./person_fields { PersonField }
import ./wording

pub data Sending { to: Text?, purpose: Purpose = :comments, note: Note = "" }

pub view SendDialog(what: Str, detail: Str, button: Str, on.send: Sending, on.close) {
  var draft = Draft<Sending>.blank()

  <dialog.AlertDialog aria-label="Send a file" on.close={on.close()}>
    <form
      edits={edit @draft}
      key={1}
      on.submit={
        await on.send(form)
        on.close()
      }
    >
      <hgroup><h2>"Send {what}"</h2><p>{detail}</p></hgroup>
      <RecipientField to={edit @draft.to}/>
      <label>
        "Purpose"
        <select value={edit @draft.purpose}>
          for purpose in Purpose.all { <option value={purpose.name}>{purpose.label}</option> }
        </select>
      </label>
      <label>
        "Note (optional)"
        <textarea value={edit @draft.note} aria-label="Note" rows="2"></textarea>
        <small>"Directors, and anyone who has this file at any time, can read it."</small>
      </label>
      <footer>
        <button type="button" on.click={on.close()}>"Cancel"</button>
        <button class="primary">{button}</button>
      </footer>
    </form>
  </dialog.AlertDialog>
}

// Someone who is on leave is listed too, so that choosing them can say whom to choose instead.
view RecipientField(edit to: Draft<Text?>) {
  live recipients = Server.officers.recipients()
  live absent = Server.absences.list()
  var typed = ""
  live absence = (@absent else []).first_where(it => @to.value() == some(it.officer.id))

  <PersonField
    label="To"
    id="recipient"
    person={edit @to}
    people={@recipients}
    typed={edit @typed}
  />
  if @absence is some(absence) {
    <div class="alert warning offer" role="status">
      <span>{wording.absence(absence)}</span>
      if (@recipients else []).has(absence.stand_in) {
        <button
          type="button"
          class="small"
          on.click={
            @to.set(absence.stand_in.id)
            @typed = ""
          }
        >
          "Choose {absence.stand_in.name} instead"
        </button>
      }
    </div>
  }
}
