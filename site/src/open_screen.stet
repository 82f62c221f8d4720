// The form with which a registry clerk opens a file.
import router
import widgets/toasts
import ../../share/cover { Kind }
import ../../src/files
import ./layout { Field, Shell }

view OpenScreen() at "/open" in Shell {
  live next_number = await Server.files.next_number()

  <title>"Open a file"</title>
  <header>
    <hgroup>
      <h1>"Open a file"</h1>
      <p>"It starts on your desk, and its age counts from today."</p>
    </hgroup>
  </header>
  <form
    class="card short-form"
    on.submit={
      id = await Server.files.open(form)
      form.reset()
      toasts.show("The file is open, and on your desk.", kind: :success)
      router.push("/files/{id}")
    }
  >
    <Field label="Subject" name="subject" required autocomplete="off" autofocus/>
    <Field label="Applicant (optional)" name="applicant" autocomplete="off"/>
    <label>
      "Kind of case"
      <select name="kind">
        for kind in Kind.all { <option value={kind.name}>{kind.label}</option> }
      </select>
    </label>
    <div>
      <label>
        "File number"
        <input
          name="number"
          aria-label="File number"
          placeholder={@next_number}
          autocomplete="off"
        />
        <small>"Leave this blank for the next number, or type the one that's on the cover."</small>
      </label>
    </div>
    <footer><button class="primary">"Open file"</button></footer>
  </form>
}
