// The slip that's filled in to send a file.
import calls { Seen }
import editing { Draft }
import widgets/combobox
import widgets/dialog
import widgets/toasts
import ../../share/purpose { Note, Purpose }
import ../../src/absences
import ../../src/moves { Sighting }
import ../../src/officers
import ../../src/summary { Summary }
import ./people_options
import ./wording

data Slip { to: Text?, purpose: Purpose = :comments, note: Note = "" }

pub view SendDialog(file: Summary, seen: Seen<Sighting>, on.close) {
  var draft = Draft<Slip>.blank()

  fn send(slip: Slip) { await Server.moves.send(seen, slip.to else "", slip.purpose, slip.note) }

  <dialog.AlertDialog aria-label="Send a file" on.close={on.close()}>
    <form
      edits={edit @draft}
      key={file.id}
      on.submit={
        await send(form)
        toasts.show("{file.cover.number} is on its way.", kind: :success)
        on.close()
      }
    >
      <hgroup><h2>"Send {file.cover.number}"</h2><p>{file.cover.subject}</p></hgroup>
      <RecipientField to={edit @draft.to}/>
      <label>
        "Purpose"
        <select value={edit @draft.purpose}>
          for purpose in Purpose.all { <option value={purpose.name}>{purpose.label}</option> }
        </select>
      </label>
      <label>
        "Note (optional)"
        <textarea value={edit @draft.note} aria-label="Note" rows="2"></textarea>
        <small>"Directors, and anyone who has this file at any time, can read it."</small>
      </label>
      <footer>
        <button type="button" on.click={on.close()}>"Cancel"</button>
        <button class="primary">"Send file"</button>
      </footer>
    </form>
  </dialog.AlertDialog>
}

// Someone who is on leave is listed too, so that choosing them can say whom to choose instead.
view RecipientField(edit to: Draft<Text?>) {
  live recipients = Server.officers.recipients()
  live absent = Server.absences.list()
  var typed = ""
  live options = @recipients.map(everyone => people_options.matching(everyone, @typed))
  live absence = (@absent else []).first_where(it => @to.value() == some(it.officer.id))

  <div class="person-field">
    <label for="recipient">"To"</label>
    <combobox.SelectField
      id="recipient"
      value={edit @to}
      options={@options}
      mode={:auto_highlight}
      no_options="Nobody here has that name or post."
      not_an_option="Choose someone from the list."
      placeholder="A name or a post"
      required
      on.search={@typed = value}
    />
  </div>
  if @absence is some(absence) {
    <div class="alert warning" role="status">
      <span>{wording.absence(absence)}</span>
      if (@recipients else []).has(absence.stand_in) {
        <button
          type="button"
          class="small"
          on.click={
            @to.set(absence.stand_in.id)
            @typed = ""
          }
        >
          "Choose {absence.stand_in.name} instead"
        </button>
      }
    </div>
  }
}
