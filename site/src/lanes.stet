// A file's life drawn from left to right, with a lane for each desk and one for transit. Each lane
// ends in its total, and the totals end in the file's age, as in a ledger. The transit lane is
// then divided by recipient, in smaller lanes under it.
import locale
import ../../src/dossier { Dossier }
import ../../src/lanes { DeskLane, Lane }
import ./wording

pub view Lanes(file: Dossier) {
  live age = file.summary.age
  live is_closed = file.summary.whereabouts is :closed

  <div class="lanes">
    <DeskLanes desks={file.desks} age={@age} on_leave={file.on_leave.desks}>
      <LaneRow
        title="In transit"
        detail="Sent, and not yet received"
        lane={file.transit}
        age={@age}
        class="lane transit"
      />
    </DeskLanes>
    <ul aria-label="Days in transit, by recipient">
      for way in file.ways key way.officer.id {
        <LaneRow
          title="On the way to {wording.name(way.officer)}"
          detail={way.officer.post}
          lane={way.lane}
          on_leave={file.on_leave.ways.get(way.officer.id) else 0}
          age={@age}
          class="way transit"
        />
      }
    </ul>
    <p class="lane age">
      <strong>"Age of the file"</strong>
      <span class="axis">
        <span>{locale.date(file.opened)}</span>
        <span>
          if @is_closed { "{locale.date(file.summary.since)}" } else { "Today" }
        </span>
      </span>
      <strong class="total">{wording.days(@age)}</strong>
    </p>
  </div>
}

// `on_leave` has each officer's days on leave, and `children` is for any more lanes.
pub view DeskLanes(
  desks: List<DeskLane>,
  age: Int,
  on_leave: Map<Text, Int> = Map(),
  children: view(),
) {
  <ul>
    for desk in desks key desk.officer.id {
      <LaneRow
        title={wording.name(desk.officer)}
        detail={desk.officer.post}
        lane={desk.lane}
        on_leave={on_leave.get(desk.officer.id) else 0}
        age={age}
        class="lane"
      />
    }
    children()
  </ul>
}

view LaneRow(title: Str, detail: Str, lane: Lane, age: Int, on_leave: Int = 0, ...li) {
  <li ...>
    <span class="two-lines"><span>{title}</span><small>{detail}</small></span>
    <span class="track" aria-hidden="true">
      for i, stay in lane.stays key i {
        <span
          class="stay"
          class.current={stay.is_current}
          style.left="{percent(stay.start, age)}%"
          style.width="{percent(stay.days, age)}%"
          data-tip={wording.days(stay.days)}
        ></span>
      }
    </span>
    <span class="two-lines total">
      <strong>{wording.days(lane.days)}</strong>
      <small>{addition(lane.stays.map(stay => stay.days))}</small>
      if on_leave > 0 { <small class="on-leave">"{on_leave} on leave"</small> }
    </span>
  </li>
}

fn percent(days: Int, age: Int) -> F64 { F64(days) * 100.0 / F64(max(age, 1)) }

fn addition(stays: [Int]) -> Text {
  match stays.size {
    0 | 1 => ""
    2..=5 => stays.map(days => "{days}").join(" + ")
    else => "{stays.size} times"
  }
}
