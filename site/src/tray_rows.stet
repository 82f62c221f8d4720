// The rows of a tray. `children` is for a row's tick box.
import ../../src/trays { TrayItem }
import ./layout { LateBadge }
import ./steps { StepButtons }
import ./wording

pub view DeskRow(item: TrayItem, scale: Int, children: view()) {
  <li class="tray-row">
    children()
    <p class="count" class.danger={item.is_over_limit}>
      <strong>"{item.days}"</strong> <small>
        if item.days == 1 { "day" } else { "days" }
      </small>
    </p>
    <div class="about">
      <FileHeading item={item}>
        if item.is_over_limit { <span class="danger">"Over the limit"</span> }
        if item.slip is some(slip) {
          to = slip.sent_to.map(officer => " to {officer.name}") else ""
          <span>"From {slip.sender.name}{to}, {slip.purpose.label.lower_ascii()}"</span>
        }
      </FileHeading>
    </div>
    <div class="visits" class.over-limit={item.is_over_limit}>
      <span class="bar" aria-hidden="true">
        for i, days in item.visits key i {
          <span
            class.current={i == item.visits.size - 1}
            style.width="{F64(days) * 100.0 / F64(scale)}%"
          ></span>
        }
      </span>
      <small>{describe_visits(item.visits)}</small>
    </div>
    <StepButtons file={item.file}/>
  </li>
}

fn describe_visits(visits: [Int]) -> Text {
  match visits.size {
    0 | 1 => "First visit"
    2..=5 => "{visits.size} visits: {visits.map(days => "{days}").join(" + ")} days"
    else => "{visits.size} visits"
  }
}

pub view TransitRow(item: TrayItem, whom: Str, is_incoming: Bool, children: view()) {
  <li class="tray-row in-transit">
    children()
    <div class="about">
      <FileHeading item={item}>
        if item.file.whereabouts is :in_transit(sender, recipient) and item.slip is some(slip) {
          party = if is_incoming { "From {sender.name}" } else { "To {wording.name(recipient)}" }
          <span>"{party}, {slip.purpose.label.lower_ascii()}"</span>
        }
      </FileHeading>
    </div>
    <p class="visits two-lines">
      <span>
        "Sent {wording.ago(item.file.days_since)}"
        if item.file.is_late { " " <LateBadge/> }
      </span>
      if is_incoming and item.days > 0 {
        <small>"Already {wording.days(item.days)} with {whom}"</small>
      }
    </p>
    <StepButtons file={item.file} is_prominent={is_incoming}/>
  </li>
}

view FileHeading(item: TrayItem, children: view()) {
  <a class="subject" href="/files/{item.file.id}">{item.file.cover.subject}</a>
  <p class="facts">
    <span class="file-number">{item.file.cover.number}</span>
    children()
  </p>
  if item.slip?.note is some(note) { <p class="note">{note}</p> }
}
