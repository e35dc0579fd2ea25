// The three stages, side by side.
import extra/sortable
import ../rules/board { Stage, Status }
import ../store
import ./card { Card }
import ./drop_targets

table hint(stage: Stage, is_empty: Bool) -> Str {
  :arrival     | true  => "Press New arrival when animals come in."
  :arrival     | false => "Drag a group up into a tank."
  :observation | _     => "Each group serves its full days after its latest exposure."
  :cleared     | _     => "Drag here when the days are done."
}

// `children` goes at the foot of the last column.
pub view Columns(dragging: sortable.board<Status, Int>, children: view()) {
  <div class="stages">
    for stage in Stage.all {
      index = drop_targets.number_of(:stage(stage)) else panic("every stage is a target")
      count = store.board.column(stage).size
      <section class="stage" data-stage={stage.name}>
        <h2>{stage.label} " " <span class="count">"{count}"</span></h2>
        <p class="hint">{hint(stage, count == 0)}</p>
        <sortable.Column class="cards" board={dragging} index={index} label={stage.label}>
          view row(status) { <Card status={status}/> }
        </sortable.Column>
        if stage is :cleared { children() }
      </section>
    }
  </div>
}
