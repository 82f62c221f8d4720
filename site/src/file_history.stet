// Every move that a file has made and every correction to its cover, newest first.
import icons { Icon }
import locale
import ../../share/cover { Cover }
import ../../src/dossier { Deed, Entry }

pub view History(entries: List<Entry>) {
  <ol class="history">
    for entry in entries key entry.position {
      <li>
        <span class="mark"><Icon name={icon(entry.deed)}/></span>
        <div>
          <p class="event">{describe(entry)}</p>
          if entry.note is some(note) { <p class="note">{note}</p> }
          if entry.deed is :corrected(was, now) { <Changes was={was} now={now}/> }
        </div>
        <small class="muted">
          {locale.date(entry.date)}
          if entry.time is some(time) { ", {locale.time(time)}" }
        </small>
      </li>
    }
  </ol>
}

view Changes(was: Cover, now: Cover) {
  <Change field="Number" was={was.number} now={now.number}/>
  <Change field="Subject" was={was.subject} now={now.subject}/>
  <Change field="Applicant" was={was.applicant} now={now.applicant}/>
  <Change field="Kind" was={was.kind.label} now={now.kind.label}/>
}

view Change(field: Str, was: Str, now: Str) {
  if was != now {
    <p class="change">"{field}: from " <del>{quoted(was)}</del> " to " <ins>{quoted(now)}</ins></p>
  }
}

fn quoted(words: Str) -> Text {
  if words.is_empty() { "nothing" } else { "“{words}”" }
}

fn describe(entry: Entry) -> Text {
  :moved(act) = entry.deed else return "{entry.by.name} corrected its cover"
  deed: Text = match act {
    :opened => "opened it"
    :sent(_, purpose) => "sent it to {entry.other?.name else ""} {purpose.label.lower_ascii()}"
    :received => "received it"
    :taken_back => "took it back before it was received"
    :recovered => "recovered it from someone who had left"
    :closed => "closed it"
    :reopened => "reopened it"
    :taken_over(_) => "took it over from {entry.other?.name else ""}"
  }

  "{entry.by.name} {deed}"
}

table icon(deed: Deed) -> icons.Drawing {
  :moved(:opened | :reopened) => icons.folder_open
  :moved(:sent(_, _))         => icons.send
  :moved(:received)           => icons.inbox
  :moved(:taken_back)         => icons.undo_2
  :moved(:recovered)          => icons.life_buoy
  :moved(:closed)             => icons.archive
  :moved(:taken_over(_))      => icons.handshake
  :corrected(_, _)            => icons.pencil
}
