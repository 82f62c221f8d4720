// The form with which a registry clerk opens a file.
import router
import ../../share/cover { Kind }
import ../../src/files
import ./layout { Field, Shell }

view OpenScreen() at "/open" in Shell {
  <title>"Open a file"</title>
  <h1>"Open a file"</h1>
  <form
    class="card short-form"
    on.submit={
      id = await Server.files.open(form)
      form.reset()
      router.push("/files/{id}")
    }
  >
    <Field label="Subject" name="subject" required autocomplete="off"/>
    <Field label="Applicant" name="applicant" autocomplete="off"/>
    <label>
      "Kind of case"
      <select name="kind">
        for kind in Kind.all { <option value={kind.name}>{kind.label}</option> }
      </select>
    </label>
    <Field label="File number" name="number" autocomplete="off"/>
    <footer><button class="primary">"Open file"</button></footer>
  </form>
}
