// The form with which a registry clerk corrects a file's cover.
import editing { Draft }
import widgets/dialog
import ../../share/cover { Cover, Kind }
import ../../src/files
import ./layout { Field }

pub view CoverDialog(id: Text, cover: Cover, on.close) {
  var draft = Draft.of(cover)

  <dialog.AlertDialog aria-label="Cover" on.close={on.close()}>
    <form
      edits={edit @draft}
      key={id}
      on.submit={
        await Server.files.correct(id, form)
        on.close()
      }
    >
      <hgroup>
        <h2>"Correct the cover"</h2>
        <p>"Its history will show what you change. Its days stay as they are."</p>
      </hgroup>
      <Field label="Subject" value={edit @draft.subject} required/>
      <Field label="Applicant (optional)" value={edit @draft.applicant}/>
      <label>
        "Kind of case"
        <select value={edit @draft.kind}>
          for kind in Kind.all { <option value={kind.name}>{kind.label}</option> }
        </select>
      </label>
      <Field label="File number" value={edit @draft.number} required/>
      <footer>
        <button type="button" on.click={on.close()}>"Cancel"</button>
        <button class="primary">"Save"</button>
      </footer>
    </form>
  </dialog.AlertDialog>
}
