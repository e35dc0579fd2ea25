// The three stages, side by side.
import extra/sortable
import ../moves
import ../rules/board { Stage }
import ../rules/logbook { GroupId }
import ../store
import ./card { Card }

table hint(stage: Stage) -> Str {
  :arrival     => "New animals wait here for a tank."
  :observation => "Drag a group here to give it a tank and start its clock."
  :cleared     => "Drag a group here once its days are complete."
}

pub view Columns() {
  live lists = Stage.all.map(stage => store.board.column(stage))
  live dragging = sortable.board(
    @lists,
    status => Int(status.group.id),
    status => status.group.details.name,
    on.move: moves.drop_in_stage(
      GroupId(value.id),
      Stage.all[value.to.list],
      value.before.map(id => GroupId(id)),
    ),
  )

  <div class="stages">
    for at, stage in Stage.all key stage {
      <section class="stage" data-stage={stage.name}>
        <h2>{stage.label} " " <span class="count">"{@lists[at].size}"</span></h2>
        <p class="hint">{hint(stage)}</p>
        <sortable.Column class="cards" board={@dragging} index={at} label={stage.label}>
          view row(status) { <Card status={status}/> }
        </sortable.Column>
      </section>
    }
  </div>
}
