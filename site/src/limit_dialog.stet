// The form with which a director sets the desk limit.
import editing { Draft }
import widgets/dialog
import ../../src/desk_limit { DeskLimit }
import ./layout { Field }

pub view LimitDialog(limit: DeskLimit, on.close) {
  var draft = Draft.of(limit)

  <dialog.Dialog aria-label="Desk limit" on.close={on.close()}>
    <form
      edits={edit @draft}
      key={1}
      on.submit={
        await Server.desk_limit.set(form)
        on.close()
      }
    >
      <hgroup>
        <h2>"Desk limit"</h2>
        <p>
          "A file is flagged in an officer's tray once its visits to them add up to more than this. "
          "One in transit is late once it was sent longer ago than this."
        </p>
      </hgroup>
      <Field label="Days" inputmode="numeric" value={edit @draft} required/>
      <footer>
        <button type="button" on.click={on.close()}>"Cancel"</button>
        <button class="primary">"Save"</button>
      </footer>
    </form>
  </dialog.Dialog>
}
