// The dialogs in which a director invites someone, and edits their name and post.
import editing { Draft }
import widgets/dialog
import widgets/toasts
import ../../share/roles { Role }
import ../../src/people { Account }
import ./layout { Field }

pub view InviteDialog(on.close) {
  <dialog.Dialog aria-label="Invitation" on.close={on.close()}>
    <form
      on.submit={
        await Server.people.invite(form)
        toasts.show("An invitation is on its way.", kind: :success)
        on.close()
      }
    >
      <h2>"Invite someone"</h2>
      <Field label="Name" name="name" required autocomplete="off"/>
      <Field label="Post" name="post" placeholder="Assistant Director, Layouts" autocomplete="off"/>
      <Field label="Email" name="email" type="email" required autocomplete="off"/>
      <label>
        "Role"
        <select name="role" aria-label="Role">
          for role in Role.all { <option value={role.name}>{role.label}</option> }
        </select>
        <small>"A director can demote or remove any other director, including you."</small>
      </label>
      <footer>
        <button type="button" on.click={on.close()}>"Cancel"</button>
        <button class="primary">"Invite"</button>
      </footer>
    </form>
  </dialog.Dialog>
}

pub view NameplateDialog(account: Account, on.close) {
  var draft = Draft.of(account.plate)

  <dialog.Dialog aria-label="Name and post" on.close={on.close()}>
    <form
      edits={edit @draft}
      key={account.id}
      on.submit={
        await Server.people.set_nameplate(account.id, form)
        on.close()
      }
    >
      <hgroup><h2>"Name and post"</h2><p>{account.email}</p></hgroup>
      <Field label="Name" value={edit @draft.name} required/>
      <Field label="Post" value={edit @draft.post}/>
      <footer>
        <button type="button" on.click={on.close()}>"Cancel"</button>
        <button class="primary">"Save"</button>
      </footer>
    </form>
  </dialog.Dialog>
}
