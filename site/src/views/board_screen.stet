// The rack and the three stages, between which a card can be dragged.
import extra/sortable
import ../calendar
import ../moves
import ../rules/board { Stage, Status }
import ../rules/logbook { GroupId, TankId }
import ../rules/preview
import ../store
import ./columns { Columns }
import ./rack { Rack }

pub view BoardScreen() {
  // Each tank is an empty list, after the stages' lists, so that a card can be dropped in it too.
  live lists =
    Stage.all.map(stage => store.board.column(stage)) + store.room.tanks.map(_ => List<Status>())
  live dragging = sortable.board(
    @lists,
    status => Int(status.group.id),
    status => status.group.details.name,
    on.move: drop(value),
  )
  live held = @dragging.planned.map(move => GroupId(move.id))
  live choices = if @held is some(id) {
    preview.tank_choices(store.room, store.board, id, calendar.today)
  } else {
    []
  }

  <div class="stack">
    <Rack dragging={@dragging} choices={@choices}/>
    <Columns dragging={@dragging}/>
  </div>
}

pub fn list_of_tank(id: TankId) -> Size? {
  Stage.all.size + try store.room.tanks.find_where(tank => tank.id == id)
}

fn drop(move: sortable.Move<Int>) {
  id = GroupId(move.id)
  if Stage.all.get(move.to.list) is some(stage) {
    moves.drop_in_stage(id, stage, move.before.map(other => GroupId(other)))
  } else {
    moves.drop_in_tank(id, store.room.tanks[move.to.list - Stage.all.size].id)
  }
}
