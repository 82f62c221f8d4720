// The director's view of the files that keep going between the same two desks.
import icons { Icon }
import ../../src/bouncing { BouncingFile }
import ./lanes { DeskLanes }
import ./layout { Shell }
import ./wording

view BouncingScreen() at "/bouncing" in Shell {
  live found = await Server.bouncing.list()
  live ongoing = @found.filter(it => it.is_ongoing)
  live past = @found.filter(it => not it.is_ongoing)

  <title>"Bouncing files"</title>
  <header>
    <hgroup>
      <h1>"Bouncing files"</h1>
      <p>"Open files that have made two or more round trips between the same two desks."</p>
    </hgroup>
  </header>
  <section id="ongoing" class="stack">
    <h2>"Still going back and forth"</h2>
    if @ongoing.is_empty() { <p class="empty">"No file is bouncing just now."</p> }
    for one in @ongoing { <BounceCard bounce={one}/> }
  </section>
  if not @past.is_empty() {
    <section id="past" class="stack">
      <h2>"Have since moved on"</h2>
      for one in @past { <BounceCard bounce={one}/> }
    </section>
  }
}

view BounceCard(bounce: BouncingFile) {
  live file = bounce.file

  <article class="card bounce">
    <div class="row">
      <div class="about">
        <a class="subject" href="/files/{@file.id}">{@file.cover.subject}</a>
        <p class="facts">
          <span class="file-number">{@file.cover.number}</span>
          <span>"{bounce.days} of its {wording.days(@file.age)} at these two desks"</span>
          <span>{wording.place(@file.whereabouts)}</span>
        </p>
      </div>
      <span class="badge" class.danger={bounce.is_ongoing}>
        <Icon name={icons.arrow_right_left}/>
        "{bounce.round_trips} round trips"
      </span>
    </div>
    <DeskLanes desks={bounce.desks} age={@file.age}/>
  </article>
}
