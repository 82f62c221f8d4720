// Ticking files in one of a tray's lists, and moving them together. A tick keeps the file as it was
// seen, so if it moves meanwhile the server refuses the lot, and nothing is quietly left out.
import calls { CallError }
import extra/data_table/selection { Selection }
import widgets/toasts
import ../../src/access { Step }
import ../../src/batches
import ../../src/moves { Sighting }
import ../../src/trays { TrayItem }
import ./send_dialog { SendDialog, Slip }
import ./steps

// What the reader can do with several of these files, if anything.
pub fn shared_step(items: [TrayItem]) -> Step? {
  [Step.send, :receive, :take_over].first_where(step => items.all(it => it.file.steps.has(step)))
}

pub view Tick(item: TrayItem, edit ticked: Selection<Sighting>) {
  <label class="tick">
    <input
      type="checkbox"
      aria-label="Tick {item.file.cover.number}"
      data-never-store=""
      checked={@ticked.picked.has(item.file.id)}
      on.change={@ticked.set(sightings([item]), checked)}
    />
  </label>
}

// `place` is where the list's files are, as in "on your desk".
pub view TickBar(items: List<TrayItem>, step: Step, place: Str, edit ticked: Selection<Sighting>) {
  live count = @ticked.picked.size
  live files = @count.with_noun("file", "files")
  var is_sending = false

  fn move_ticked(slip: Slip?) {
    (lot, what) = (@ticked.picked.values(), copy @files)
    await record(step, lot, slip) catch e {
      untick_moved(e)
      fail e
    }

    @ticked = selection.empty()
    toasts.show("{what} {if step is :send { "sent" } else { "put on your desk" }}.", kind: :success)
  }

  // The screen may not have caught up with the file that was refused.
  fn untick_moved(refusal: CallError) {
    as_seen = items.filter(it => @ticked.picked.get(it.file.id) == it.file.sighting)
    @ticked.keep_only(Set.of(as_seen.map(it => copy it.file.id).filter(id => id != refusal.code)))
  }

  <div class="row tick-bar not-printed">
    <label>
      <input
        type="checkbox"
        aria-label="Tick all {place}"
        data-never-store=""
        checked={items.all(it => @ticked.picked.has(it.file.id))}
        on.change={
          if checked { @ticked.set(sightings(items), true) } else { @ticked = selection.empty() }
        }
      />
      "Tick all"
    </label>
    if @count > 0 {
      <button class="ghost end" on.click={@ticked = selection.empty()}>"Untick"</button>
      <button
        class="primary"
        on.click={if step is :send { @is_sending = true } else { await move_ticked(none) }}
      >
        "{steps.label(step)} {@files}"
      </button>
    }
  </div>
  if @is_sending {
    <SendDialog
      what={@files}
      detail="Each gets its own move, with this purpose and note."
      button="Send files"
      on.send={await move_ticked(value)}
      on.close={@is_sending = false}
    />
  }
}

fn record(step: Step, lot: List<Sighting>, slip: Slip?) {
  match (step, slip) {
    (:send, some(it)) => await Server.batches.send(lot, it.to else "", it.purpose, it.note)
    (:receive, _) => await Server.batches.receive(lot)
    (:take_over, _) => await Server.batches.take_over(lot)
    else => panic("no other step is offered for several files")
  }
}

fn sightings(items: [TrayItem]) -> List<(Text, Sighting)> {
  items.map(item => (copy item.file.id, copy item.file.sighting))
}
