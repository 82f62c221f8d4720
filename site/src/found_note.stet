// The note that a file was found by, on its line in the finder or the register.
import locale
import ../../src/note_search { FoundNote }

pub view NoteLine(note: FoundNote) {
  <span class="note found-note">
    <bdi>{note.text}</bdi>
    <small>"{note.sender}, {locale.date(note.date)}"</small>
  </span>
}
