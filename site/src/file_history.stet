// Every move that a file has made, newest first.
import icons { Icon }
import locale
import ../../src/dossier { Entry }
import ../../src/journey { Act }

pub view History(entries: List<Entry>) {
  <ol class="history">
    for entry in entries {
      <li>
        <span class="mark"><Icon name={icon(entry.act)}/></span>
        <div>
          <p class="event">{describe(entry)}</p>
          if entry.note is some(note) { <p class="note">{note}</p> }
        </div>
        <small class="muted">
          {locale.date(entry.date)}
          if entry.time is some(time) { ", {locale.time(time)}" }
        </small>
      </li>
    }
  </ol>
}

fn describe(entry: Entry) -> Text {
  deed: Text = match entry.act {
    :opened => "opened it"
    :sent(_, purpose) => "sent it to {entry.to?.name else ""} {purpose.label.lower_ascii()}"
    :received => "received it"
    :taken_back => "took it back before it was received"
    :recovered => "recovered it from someone who had left"
    :closed => "closed it"
    :reopened => "reopened it"
  }

  "{entry.by.name} {deed}"
}

table icon(act: Act) -> icons.Drawing {
  :opened or :reopened => icons.folder_open
  :sent(_, _)          => icons.send
  :received            => icons.inbox
  :taken_back          => icons.undo_2
  :recovered           => icons.life_buoy
  :closed              => icons.archive
}
