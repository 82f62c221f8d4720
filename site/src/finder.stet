// Answers "Where is that file?" as its number, subject, applicant or note is typed.
import calls
import router
import widgets/combobox
import ../../src/register
import ../../src/register_line { Line }
import ./found_note { NoteLine }

pub view Finder() {
  var typed = ""
  live latest = Server.register.find(@typed)
  live found = calls.keep_previous(@latest)

  <div class="finder">
    <combobox.Combobox
      aria-label="Find a file"
      placeholder="Find by number, subject, applicant or notes"
      text={@typed}
      options={@found.value else []}
      mode={:suggest}
      no_options={if @latest is none { "" } else { "No file matches that." }}
      on.input={@typed = value}
      on.pick={router.push("/files/{value.id}")}
    >
      view row(line) {
        <span class="two-lines">
          <span>{line.cover.subject}</span>
          <small>"{number(line)} · {place(line)}"</small>
          if line.note is some(note) { <NoteLine note={note}/> }
        </span>
      }
    </combobox.Combobox>
  </div>
}

fn number(line: Line) -> Text {
  former = line.formerly else return line.cover.number
  "{line.cover.number}, formerly {former}"
}

fn place(line: Line) -> Text {
  match line.status {
    :on_desk => "With {line.desk}"
    :in_transit => "On its way to {line.desk}"
    :left_behind => "Left behind by {line.desk}"
    :left_in_transit => "Left on its way to {line.desk}"
    :closed => "Closed"
  }
}
