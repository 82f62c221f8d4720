// The slip that's filled in to send a file.
import calls { Seen }
import widgets/combobox
import widgets/dialog
import widgets/toasts
import ../../share/purpose { Purpose }
import ../../src/moves { Sighting }
import ../../src/officers
import ../../src/summary { Summary }
import ./people_options

pub view SendDialog(file: Summary, seen: Seen<Sighting>, on.close) {
  live recipients = Server.officers.recipients()
  var typed = ""
  live options = @recipients.map(everyone => people_options.matching(everyone, @typed))

  <dialog.AlertDialog aria-label="Send a file" on.close={on.close()}>
    <form
      key={file.id}
      on.submit={
        await Server.moves.send(seen, form)
        toasts.show("{file.cover.number} is on its way.", kind: :success)
        on.close()
      }
    >
      <hgroup><h2>"Send {file.cover.number}"</h2><p>{file.cover.subject}</p></hgroup>
      <div class="person-field">
        <label for="recipient">"To"</label>
        <combobox.SearchableSelect
          id="recipient"
          name="to"
          options={@options}
          mode={:auto_highlight}
          no_options="Nobody here has that name or post."
          not_an_option="Choose someone from the list."
          placeholder="A name or a post"
          required
          on.search={@typed = value}
        />
      </div>
      <label>
        "Purpose"
        <select name="purpose">
          for purpose in Purpose.all { <option value={purpose.name}>{purpose.label}</option> }
        </select>
      </label>
      <label>
        "Note (optional)"
        <textarea name="note" aria-label="Note" rows="2"></textarea>
        <small>"Directors, and anyone who has this file at any time, can read it."</small>
      </label>
      <footer>
        <button type="button" on.click={on.close()}>"Cancel"</button>
        <button class="primary">"Send file"</button>
      </footer>
    </form>
  </dialog.AlertDialog>
}
