// The first screen is the user's own tray, with a tab for anyone whom they're standing in for. A
// director can also look at anyone else's.
import widgets/tabs
import ../../src/trays { Tray }
import ./finder { Finder }
import ./layout { Shell }
import ./ticks { Tick, TickList }
import ./tray_rows { DeskRow, TransitRow }
import ./wording
import ../../src/officers

view OwnTray() at "/" in Shell {
  live tray = await Server.trays.get(none)
  live colleagues = await Server.officers.recipients()
  live others = await Server.trays.stood_in_for()
  var chosen_id = ""
  live shown = @others.first_where(it => it.owner.id == @chosen_id) else @tray
  live has_tabs = not @others.is_empty()

  // Otherwise a tab that had gone would take the place of their own files when it came back.
  task forget_lost_tab {
    restart on @shown.owner.id

    @chosen_id = @shown.owner.id
  }

  <title>"My tray"</title>
  <header><hgroup><h1>"My tray"</h1><p>{in_brief(@tray)}</p></hgroup><Finder/></header>

  // Only the first director can be alone.
  if @colleagues.is_empty() {
    <p class="alert">
      <span>
        "You're the only one here. On the "
        <a href="/people">"People"</a>
        " screen, put your name on your desk, and invite a registry clerk and your officers."
      </span>
    </p>
  }
  if @has_tabs {
    <tabs.Tabs
      id="trays"
      aria-label="Trays"
      items={[copy @tray.owner.id] + @others.map(it => copy it.owner.id)}
      selected={@shown.owner.id}
      on.select={@chosen_id = value}
    >
      view label(id) {
        if @others.first_where(it => it.owner.id == id) is some(other) {
          "Standing in for {other.owner.name} ({other.on_desk.size + other.incoming.size})"
        } else {
          "My own files"
        }
      }
    </tabs.Tabs>
  }

  // This is drawn with or without tabs, since moving their own files would lose any ticks and form.
  <tabs.Panel id="trays" role={if @has_tabs { "tabpanel" }} tabindex={if @has_tabs { 0 }}>
    <div class="stack trays" class.alone={not @has_tabs}>
      if @shown.owner.id == @tray.owner.id {
        <TrayContents tray={@tray} whom="you" whose="your"/>
      } else {
        <TrayContents
          key={@shown.owner.id}
          tray={@shown}
          whom={@shown.owner.name}
          whose="{@shown.owner.name}'s"
        />
      }
    </div>
  </tabs.Panel>
}

view OtherTray(id: Text) at "/desks/{id}" in Shell {
  live tray = await Server.trays.get(id)
  live owner = @tray.owner

  <title>"{@owner.name}'s tray"</title>
  <header>
    <hgroup>
      <h1>{wording.name(@owner)}</h1>
      <p class="facts">
        if not @owner.post.is_blank() { <span>{@owner.post}</span> }
        <span>{in_brief(@tray)}</span>
      </p>
    </hgroup>
  </header>
  <TrayContents tray={@tray} whom={@owner.name} whose="this"/>
}

fn in_brief(tray: Tray) -> Text {
  if tray.on_desk.is_empty() { return "A clear desk" }
  total = wording.days(tray.on_desk.sum(item => item.days))
  "{tray.on_desk.size.with_noun("file", "files")} on the desk, for {total} in all"
}

view TrayContents(tray: Tray, whom: Str, whose: Str) {
  // The desk's bars share a scale, on which a day or two looks short.
  live scale = max(14, tray.on_desk.first()?.days else 0)

  if not tray.incoming.is_empty() {
    <section id="incoming" class="card incoming">
      <h2>"On the way to {whom}"</h2>
      <TickList items={tray.incoming} place="on the way to {whom}">
        view row(item, ticks) {
          <TransitRow item={item} whom={whom} is_incoming={true}>
            <Tick item={item} ticks={ticks}/>
          </TransitRow>
        }
      </TickList>
    </section>
  }
  <section id="on-desk">
    <hgroup>
      <h2>"On {whose} desk"</h2>
      <p>"Most days first, with every visit counted. The limit is {wording.days(tray.limit)}."</p>
    </hgroup>
    if tray.on_desk.is_empty() {
      <p class="empty">"There are no files on {whose} desk."</p>
    } else {
      <TickList items={tray.on_desk} place="on {whose} desk" is_ranked={true}>
        view row(item, ticks) {
          <DeskRow item={item} scale={@scale}><Tick item={item} ticks={ticks}/></DeskRow>
        }
      </TickList>
    }
  </section>
  if not tray.outgoing.is_empty() {
    <section id="outgoing">
      <h2>"Sent, and not yet received"</h2>
      <ul class="list">
        for item in tray.outgoing key item.file.id {
          <TransitRow item={item} whom={whom} is_incoming={false}/>
        }
      </ul>
    </section>
  }
}
