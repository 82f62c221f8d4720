// Ticking files in one of a tray's lists, and moving them together. A tick keeps the file as it was
// seen, so if it moves meanwhile the server refuses the lot, and nothing is quietly left out.
import calls { CallError }
import extra/data_table/selection
import widgets/toasts
import ../../src/access { Step }
import ../../src/batches
import ../../src/moves { Sighting }
import ../../src/trays { TrayItem }
import ./send_dialog { SendDialog, Sending }
import ./steps

// A list of files, with a bar above it if the reader can move them together. `place` is where they
// are, as in "on your desk". `row` draws a file, and puts a `Tick` in it.
pub view TickList(
  items: List<TrayItem>,
  place: Str,
  is_ranked: Bool = false,
  row: view(TrayItem, ticking),
) {
  live ticks = ticking(items)

  if @ticks.step is some(step) { <TickBar ticks={@ticks} step={step} place={place}/> }
  if is_ranked {
    <ol class="list" class.ticking={@ticks.count > 0}>
      for item in items key item.file.id { row(item, @ticks) }
    </ol>
  } else {
    <ul class="list" class.ticking={@ticks.count > 0}>
      for item in items key item.file.id { row(item, @ticks) }
    </ul>
  }
}

// One list's ticks.
pub helper ticking(items: List<TrayItem>) {
  var ticked = selection.empty<Sighting>()

  // What the reader can do with several of these files, if anything.
  pub live step: Step? =
    [Step.send, :receive, :take_over].first_where(step => items.all(it => it.file.steps.has(step)))

  pub live count = @ticked.picked.size
  pub live has_all = items.all(it => @ticked.picked.has(it.file.id))

  pub fn has(item: TrayItem) -> Bool { @ticked.picked.has(item.file.id) }
  pub fn lot() -> List<Sighting> { @ticked.picked.values() }
  pub fn set(item: TrayItem, is_ticked: Bool) { @ticked.set(sightings([item]), is_ticked) }
  pub fn tick_all() { @ticked.set(sightings(items), true) }
  pub fn untick_all() { @ticked = selection.empty() }

  // The screen may not have caught up with the file that was refused.
  pub fn untick_moved(refusal: CallError) {
    as_seen = items.filter(it => @ticked.picked.get(it.file.id) == it.file.sighting)
    @ticked.keep_only(Set.of(as_seen.map(it => copy it.file.id).filter(id => id != refusal.code)))
  }
}

pub view Tick(item: TrayItem, ticks: ticking) {
  if ticks.step is not none {
    <label class="tick">
      <input
        type="checkbox"
        aria-label="Tick {item.file.cover.number}"
        data-never-store=""
        checked={ticks.has(item)}
        on.change={ticks.set(item, checked)}
      />
    </label>
  }
}

view TickBar(ticks: ticking, step: Step, place: Str) {
  live files = ticks.count.with_noun("file", "files")
  var is_sending = false

  fn move_ticked(sending: Sending?) {
    what = copy @files
    await record(step, ticks.lot(), sending) catch e {
      ticks.untick_moved(e)
      fail e
    }

    ticks.untick_all()
    toasts.show("{what} {if step is :send { "sent" } else { "put on your desk" }}.", kind: :success)
  }

  <div class="row tick-bar not-printed">
    <label>
      <input
        type="checkbox"
        aria-label="Tick all {place}"
        data-never-store=""
        checked={ticks.has_all}
        on.change={if checked { ticks.tick_all() } else { ticks.untick_all() }}
      />
      "Tick all"
    </label>
    if ticks.count > 0 {
      <button class="ghost end" on.click={ticks.untick_all()}>"Untick"</button>
      <button
        class="primary"
        on.click={if step is :send { @is_sending = true } else { await move_ticked(none) }}
      >
        "{steps.label(step)} {@files}"
      </button>
    }
  </div>
  if @is_sending {
    <SendDialog
      what={@files}
      detail="Each gets its own move, with this purpose and note."
      button="Send files"
      on.send={await move_ticked(value)}
      on.close={@is_sending = false}
    />
  }
}

fn record(step: Step, lot: List<Sighting>, sending: Sending?) {
  match (step, sending) {
    (:send, some(it)) => await Server.batches.send(lot, it.to else "", it.purpose, it.note)
    (:receive, _) => await Server.batches.receive(lot)
    (:take_over, _) => await Server.batches.take_over(lot)
    else => panic("no other step is offered for several files")
  }
}

fn sightings(items: [TrayItem]) -> List<(Text, Sighting)> {
  items.map(item => (copy item.file.id, copy item.file.sighting))
}
