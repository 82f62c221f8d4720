// The first screen is the user's own tray, with a tab for anyone whom they're standing in for. A
// director can also look at anyone else's.
import extra/data_table/selection
import widgets/tabs
import ../../src/moves { Sighting }
import ../../src/trays { Tray, TrayItem }
import ./finder { Finder }
import ./layout { Shell }
import ./ticks
import ./ticks { Tick, TickBar }
import ./tray_rows { DeskRow, TransitRow }
import ./wording
import ../../src/officers

view OwnTray() at "/" in Shell {
  live tray = await Server.trays.get(none)
  live colleagues = await Server.officers.recipients()
  live others = await Server.trays.stood_in_for()
  var chosen_id = ""
  live shown = @others.first_where(it => it.owner.id == @chosen_id) else @tray
  live has_tabs = not @others.is_empty()

  // Otherwise a tab that had gone would take the place of their own files when it came back.
  task forget_lost_tab {
    restart on @shown.owner.id

    @chosen_id = @shown.owner.id
  }

  <title>"My tray"</title>
  <header><hgroup><h1>"My tray"</h1><p>{in_brief(@tray)}</p></hgroup><Finder/></header>

  // Only the first director can be alone.
  if @colleagues.is_empty() {
    <p class="alert">
      <span>
        "You're the only one here. On the "
        <a href="/people">"People"</a>
        " screen, put your name on your desk, and invite a registry clerk and your officers."
      </span>
    </p>
  }
  if @has_tabs {
    <tabs.Tabs
      id="trays"
      aria-label="Trays"
      items={[copy @tray.owner.id] + @others.map(it => copy it.owner.id)}
      selected={@shown.owner.id}
      on.select={@chosen_id = value}
    >
      view label(id) {
        if @others.first_where(it => it.owner.id == id) is some(other) {
          "Standing in for {other.owner.name} ({other.on_desk.size + other.incoming.size})"
        } else {
          "My own files"
        }
      }
    </tabs.Tabs>
  }

  // This is drawn with or without tabs, since moving their own files would lose any ticks and form.
  <tabs.Panel id="trays" role={if @has_tabs { "tabpanel" }} tabindex={if @has_tabs { 0 }}>
    <div class="stack trays" class.alone={not @has_tabs}>
      if @shown.owner.id == @tray.owner.id {
        <TrayContents tray={@tray} whom="you" whose="your"/>
      } else {
        <TrayContents
          key={@shown.owner.id}
          tray={@shown}
          whom={@shown.owner.name}
          whose="{@shown.owner.name}'s"
        />
      }
    </div>
  </tabs.Panel>
}

view OtherTray(id: Text) at "/desks/{id}" in Shell {
  live tray = await Server.trays.get(id)
  live owner = @tray.owner

  <title>"{@owner.name}'s tray"</title>
  <header>
    <hgroup>
      <h1>{wording.name(@owner)}</h1>
      <p class="facts">
        if not @owner.post.is_blank() { <span>{@owner.post}</span> }
        <span>{in_brief(@tray)}</span>
      </p>
    </hgroup>
  </header>
  <TrayContents tray={@tray} whom={@owner.name} whose="this"/>
}

fn in_brief(tray: Tray) -> Text {
  if tray.on_desk.is_empty() { return "A clear desk" }
  total = wording.days(tray.on_desk.sum(item => item.days))
  "{tray.on_desk.size.with_noun("file", "files")} on the desk, for {total} in all"
}

view TrayContents(tray: Tray, whom: Str, whose: Str) {
  if not tray.incoming.is_empty() {
    <section id="incoming" class="card incoming">
      <h2>"On the way to {whom}"</h2>
      <IncomingList items={tray.incoming} whom={whom}/>
    </section>
  }
  <section id="on-desk">
    <hgroup>
      <h2>"On {whose} desk"</h2>
      <p>"Most days first, with every visit counted. The limit is {wording.days(tray.limit)}."</p>
    </hgroup>
    if tray.on_desk.is_empty() {
      <p class="empty">"There are no files on {whose} desk."</p>
    } else {
      <DeskList items={tray.on_desk} whose={whose}/>
    }
  </section>
  if not tray.outgoing.is_empty() {
    <section id="outgoing">
      <h2>"Sent, and not yet received"</h2>
      <ul class="list">
        for item in tray.outgoing key item.file.id {
          <TransitRow item={item} whom={whom} is_incoming={false}/>
        }
      </ul>
    </section>
  }
}

view IncomingList(items: List<TrayItem>, whom: Str) {
  live step = ticks.shared_step(items)
  var ticked = selection.empty<Sighting>()

  if @step is some(step) {
    <TickBar items={items} step={step} place="on the way to {whom}" ticked={edit @ticked}/>
  }
  <ul class="list" class.ticking={@ticked.picked.size > 0}>
    for item in items key item.file.id {
      <TransitRow item={item} whom={whom} is_incoming={true}>
        if @step is not none { <Tick item={item} ticked={edit @ticked}/> }
      </TransitRow>
    }
  </ul>
}

view DeskList(items: List<TrayItem>, whose: Str) {
  // The bars share a scale, on which a day or two looks short.
  live scale = max(14, items.first()?.days else 0)
  live step = ticks.shared_step(items)
  var ticked = selection.empty<Sighting>()

  if @step is some(step) {
    <TickBar items={items} step={step} place="on {whose} desk" ticked={edit @ticked}/>
  }
  <ol class="list" class.ticking={@ticked.picked.size > 0}>
    for item in items key item.file.id {
      <DeskRow item={item} scale={@scale}>
        if @step is not none { <Tick item={item} ticked={edit @ticked}/> }
      </DeskRow>
    }
  </ol>
}
