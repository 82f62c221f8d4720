// One file: where it is, its days on each desk, and its history.
import icons { Icon }
import locale
import ../../src/dossier
import ../../src/summary { Summary, Whereabouts }
import ./cover_dialog { CoverDialog }
import ./file_history { History }
import ./lanes { Lanes }
import ./layout { LateBadge, Shell }
import ./steps { StepButtons }
import ./wording

view FileScreen(id: Text) at "/files/{id}" in Shell {
  live file = await Server.dossier.get(id)
  live cover = @file.summary.cover
  var is_correcting = false

  <title>"{@cover.number}: {@cover.subject}"</title>
  <header>
    <hgroup>
      <h1>{@cover.subject}</h1>
      <p class="facts">
        <span class="file-number">{@cover.number}</span>
        <span>{@cover.kind.label}</span>
        if not @cover.applicant.is_blank() { <span>{@cover.applicant}</span> }
        <span>"Opened {locale.date(@file.opened)}"</span>
      </p>
    </hgroup>
    <div class="row not-printed">
      if @file.may_correct {
        <button class="ghost" on.click={@is_correcting = true}>
          <Icon name={icons.pencil}/>"Correct"
        </button>
      }
      <button class="ghost wide-only" on.click={Window.print()}>
        <Icon name={icons.printer}/>"Print"
      </button>
    </div>
  </header>
  if @is_correcting {
    <CoverDialog id={id} cover={@cover} on.close={@is_correcting = false}/>
  }
  <WhereItIs file={@file.summary}/>
  if @file.absence is some(absence) {
    <p id="absence" class="alert warning">{wording.absence(absence)}</p>
  }
  <section>
    <hgroup>
      <h2>"Days on each desk"</h2>
      <p>"Each day goes to wherever the file spent that night."</p>
      if @file.days_closed is some(days) {
        <p id="days-closed">
          "It lay closed for {wording.days(days)} in all before being reopened. "
          "That time isn't drawn, or part of its age."
        </p>
      }
    </hgroup>
    <Lanes file={@file}/>
  </section>
  <section>
    <hgroup>
      <h2>"History"</h2>
      if not @file.shows_notes {
        <p>"Any notes are shown only to those who have had this file."</p>
      }
    </hgroup>
    <History entries={@file.history}/>
  </section>
}

view WhereItIs(file: Summary) {
  <div class="card whereabouts">
    <Icon name={place_icon(file.whereabouts)}/>
    <p class="two-lines">
      <strong>{wording.place(file.whereabouts)}</strong>
      <small>
        match file.whereabouts {
          :on_desk(_) => "Last moved {wording.ago(file.days_since)}"
          :in_transit(sender, _) => "Sent by {wording.name(sender)} {wording.ago(file.days_since)}"
          :closed => "On {locale.date(file.since)}, after {wording.days(file.age)}"
        }
      </small>
    </p>
    if file.is_late { <LateBadge/> }
    <StepButtons file={file} is_prominent={true}/>
  </div>
}

table place_icon(whereabouts: Whereabouts) -> icons.Drawing {
  :on_desk(_)       => icons.map_pin
  :in_transit(_, _) => icons.footprints
  :closed           => icons.archive
}
