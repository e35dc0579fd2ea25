// Some seven weeks of the room, day by day, with arrows that show how an illness traveled.
import icons { Icon }
import ../calendar
import ../dialogs/dialogs
import ../rules/logbook { GroupId, TankId }
import ../rules/timeline { Arrow, Lane, Mark, Passage }
import ../store
import ../words
import ./card { Portrait, WaterPortrait }
import ./group_sheet

const days_before = 27
const days_after = 24
const days_a_page = 28

table passage_label(passage: Passage) -> Str {
  :water        => "Carried by water"
  :net          => "Carried by a net"
  :harmless_net => "A net that carried nothing"
}

pub view TimelineScreen() {
  var pages_on = 0

  live first = calendar.today + @pages_on * days_a_page - days_before
  live last = @first + days_before + days_after
  live lanes = timeline.lanes(store.board, store.room.entries(), @first, @last)
  live arrows = timeline.arrows(store.board.record, @lanes, @first, @last)

  <section class="panel">
    <header class="toolbar">
      <h2>"{calendar.short(@first)} to {calendar.short(@last)}"</h2>
      <button
        class="icon"
        aria-label="Earlier"
        disabled={store.room.lines.all(line => line.entry.day >= @first)}
        on.click={@pages_on -= 1}
      >
        <Icon name={icons.chevron_left}/>
      </button>
      <button disabled={@pages_on == 0} on.click={@pages_on = 0}>"Today"</button>
      <button
        class="icon"
        aria-label="Later"
        disabled={
          @last >= calendar.today
            and store.board.statuses.all(it => (it.ready_day() else 0) <= @last)
        }
        on.click={@pages_on += 1}
      >
        <Icon name={icons.chevron_right}/>
      </button>
    </header>
    if @lanes.is_empty() {
      <p class="empty">"No group was in a tank during these weeks."</p>
    } else {
      <div class="chart" style.--days="{@last - @first + 1}" style.--lanes="{@lanes.size}">
        <Dates first={@first} last={@last}/>
        for row, lane in @lanes key lane.host { <LaneView lane={lane} row={row}/> }
        for at, arrow in @arrows key at {
          <ArrowView arrow={arrow} lanes={@lanes} first={@first}/>
        }
      </div>
      <Legend/>
    }
  </section>
}

// The grid's first row is for dates, and its first column is for names.
view Dates(first: Int, last: Int) {
  for day in first..=last {
    if (day - calendar.today).floor_mod(7) == 0 {
      <div class="date" class.today={day == calendar.today} style.--column="{day - first + 2}">
        {if day == calendar.today { "Today" } else { calendar.short(day) }}
      </div>
    }
  }
}

view LaneView(lane: Lane, row: Size) {
  <div
    class="lane"
    class.water={lane.host is :tank(_)}
    data-name={words.host(lane.host)}
    style.--row="{row + 2}"
  >
    match lane.host {
      :group(id) => <GroupName id={id}/>
      :tank(id) => <TankName id={id}/>
    }
    for cell in lane.cells key cell.day {
      <div
        class="cell"
        data-mark={cell.mark?.name}
        data-tip={cell.mark.map(mark => "{calendar.short(cell.day)}: {mark.label}")}
      >
        if cell.place is some(place) { <small class="tank">{words.water(place)}</small> }
      </div>
    }
  </div>
}

view GroupName(id: GroupId) {
  status = store.board.status(id) else return

  <button class="plain name" on.click={group_sheet.inspect(id)}>
    <Portrait kind={status.group.details.kind}/>
    <span><strong>{words.group(id)}</strong> <small>{words.outlook(status)}</small></span>
  </button>
}

view TankName(id: TankId) {
  <button class="plain name" on.click={dialogs.open(:suspicion(id))}>
    <WaterPortrait/>
    <span>
      <strong>{words.host(:tank(id))}</strong>
      <small>{store.board.clean_day(id).map(day => words.clean_on(day)) else "Clean now"}</small>
    </span>
  </button>
}

view ArrowView(arrow: Arrow, lanes: [Lane], first: Int) {
  from = words.host(lanes.get(arrow.from)?.host else return)
  to = words.host(lanes.get(arrow.to)?.host else return)

  <div
    class="arrow"
    class.upward={arrow.to < arrow.from}
    data-passage={arrow.passage.name}
    role="img"
    aria-label="{calendar.short(arrow.day)}, {from} to {to}: {passage_label(arrow.passage)}"
    style.--column="{arrow.day - first + 2}"
    style.--row="{min(arrow.from, arrow.to) + 2}"
    style.--rows="{(arrow.to - arrow.from).abs() + 1}"
  ></div>
}

view Legend() {
  <ul class="legend">
    for mark in Mark.all {
      <li><span class="swatch" data-mark={mark.name}></span>{mark.label}</li>
    }
    for passage in Passage.all {
      <li><span class="line" data-passage={passage.name}></span>{passage_label(passage)}</li>
    }
  </ul>
}
