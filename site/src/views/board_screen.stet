// The rack and the three stages, between which a card can be dragged.
import locale
import extra/sortable
import ../calendar
import ../moves
import ../rules/board { Stage, Status }
import ../rules/logbook { GroupId, TankId }
import ../rules/preview
import ../store
import ./columns { Columns }
import ./rack { Rack }

// A group that was cleared longer ago than this is kept out of the way until it's asked for.
const recent_days = 30

pub view BoardScreen() {
  var shows_all = false

  // Each tank is an empty list, after the stages' lists, so that a card can be dropped in it too.
  live lists = Stage.all.map(
    stage => store.board.column(stage).filter(it => @shows_all or not is_old(it))
  ) + store.room.tanks.map(_ => List<Status>())
  live dragging = sortable.board(
    @lists,
    status => Int(status.group.id),
    status => status.group.details.name,
    on.move: drop(value),
  )
  live held = @dragging.planned.map(move => GroupId(move.id))
  live choices = if @held is some(id) {
    preview.tank_choices(store.room, store.board, id, calendar.today)
  } else {
    []
  }

  live old_count = store.board.statuses.count(it => is_old(it))

  <div class="stack">
    <Recalls/>
    <Rack dragging={@dragging} choices={@choices}/>
    <Columns dragging={@dragging}>
      if @old_count > 0 {
        <button class="small ghost" on.click={@shows_all = not @shows_all}>
          "{if @shows_all { "Hide" } else { "Show" }} {@old_count} cleared earlier"
        </button>
      }
    </Columns>
  </div>
}

fn is_old(status: Status) -> Bool {
  status.standing is :cleared(on) and calendar.today - on > recent_days
}

// A recalled group is among the research animals right now, so it mustn't be missed down a column.
view Recalls() {
  live names =
    store.board.statuses.filter(it => it.standing is :recalled(_)).map(it => it.group.details.name)

  if not @names.is_empty() {
    <p class="alert danger" role="alert">"Recall from the research tanks: {locale.list(@names)}"</p>
  }
}

pub fn list_of_tank(id: TankId) -> Size? {
  Stage.all.size + try store.room.tanks.find_where(tank => tank.id == id)
}

fn drop(move: sortable.Move<Int>) {
  id = GroupId(move.id)
  if Stage.all.get(move.to.list) is some(stage) {
    moves.drop_in_stage(id, stage, move.before.map(other => GroupId(other)))
  } else {
    moves.drop_in_tank(id, store.room.tanks[move.to.list - Stage.all.size].id)
  }
}
