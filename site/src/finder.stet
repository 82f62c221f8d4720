// Answers "Where is that file?" as its number, subject or applicant is typed.
import calls
import router
import widgets/combobox
import ../../src/register { Line }

pub view Finder() {
  var typed = ""
  live latest = Server.register.find(@typed)
  live found = calls.keep_previous(@latest)

  <div class="finder">
    <combobox.Combobox
      aria-label="Find a file"
      placeholder="Find a file by number, subject or applicant"
      text={@typed}
      options={@found.value else []}
      mode={:suggest}
      no_options={if @latest is none { "" } else { "No file matches that." }}
      on.input={@typed = value}
      on.pick={router.push("/files/{value.id}")}
    >
      view row(line) {
        <span class="two-lines">
          {line.cover.subject}
          <small>"{number(line)} · {place(line)}"</small>
        </span>
      }
    </combobox.Combobox>
  </div>
}

fn number(line: Line) -> Text {
  former = line.formerly else return line.cover.number
  "{line.cover.number}, formerly {former}"
}

fn place(line: Line) -> Text {
  match line.status {
    :on_desk => "With {line.desk}"
    :in_transit => "On its way to {line.desk}"
    :left_behind => "Left behind by {line.desk}"
    :left_in_transit => "Left on its way to {line.desk}"
    :closed => "Closed"
  }
}
