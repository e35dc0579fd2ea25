// The rack and the three stages, between which a card can be dragged.
import locale
import extra/sortable
import widgets/toasts
import ../calendar
import ../moves
import ../rules/board { Status }
import ../rules/logbook { GroupId }
import ../rules/preview
import ../store
import ./columns { Columns }
import ./drop_targets { Target }
import ./near_miss
import ./rack { Rack }

// A group that was cleared longer ago than this is kept out of the way until it's asked for.
const recent_days = 30

pub view BoardScreen() {
  var shows_all = false

  live lists = drop_targets.all.map(target => cards_in(target, @shows_all))
  live dragging = sortable.board(
    @lists,
    status => Int(status.group.id),
    status => status.group.details.name,
    on.move: drop(value, @guard),
  )
  live guard = near_miss.guard(@dragging.is_pressed)
  live lifted = @dragging.planned.map(move => GroupId(move.id))
  live choices = if @lifted is some(id) {
    preview.tank_choices(store.room, store.board, id, calendar.today)
  } else {
    []
  }

  live old_count = store.board.statuses.count(it => is_old(it))

  <near_miss.Guarded class="stack" watcher={@guard}>
    <Recalls/>
    <Rack dragging={@dragging} choices={@choices}/>
    <Columns dragging={@dragging}>
      if @old_count > 0 {
        <button class="small ghost" on.click={@shows_all = not @shows_all}>
          "{if @shows_all { "Hide" } else { "Show" }} {@old_count} cleared earlier"
        </button>
      }
    </Columns>
  </near_miss.Guarded>
}

// A tank's list is always empty, and is only there for a card to be dropped in.
fn cards_in(target: Target, shows_all: Bool) -> List<Status> {
  :stage(stage) = target else return []
  store.board.column(stage).filter(it => shows_all or not is_old(it))
}

fn is_old(status: Status) -> Bool {
  status.standing is :cleared(on) and calendar.today - on > recent_days
}

// A recalled group is among the research animals right now, so it mustn't be missed down a column.
view Recalls() {
  live names =
    store.board.statuses.filter(it => it.standing is :recalled(_)).map(it => it.group.details.name)

  if not @names.is_empty() {
    <p class="alert danger" role="alert">"Recall from the research tanks: {locale.list(@names)}"</p>
  }
}

fn drop(move: sortable.Move<Int>, guard: near_miss.guard) {
  id = GroupId(move.id)
  match drop_targets.all[move.to.list] {
    :stage(:cleared) if move.from.list != move.to.list and guard.misses_cleared() =>
      toasts.show("Nothing was moved. Let go over a tank or a column.")
    :stage(stage) => moves.drop_in_stage(id, stage, move.before.map(other => GroupId(other)))
    :tank(tank) => moves.drop_in_tank(id, tank)
  }
}
