// The three stages, side by side.
import ../rules/board { Stage }
import ../store
import ./card { Card }

table hint(stage: Stage) -> Str {
  :arrival     => "New animals wait here for a tank."
  :observation => "Drag a group here to give it a tank and start its clock."
  :cleared     => "Drag a group here once its days are complete."
}

pub view Columns() {
  <div class="stages">
    for stage in Stage.all {
      statuses = store.board.column(stage)
      <section class="stage" data-stage={stage.name}>
        <h2>{stage.label} " " <span class="count">"{statuses.size}"</span></h2>
        <ul class="cards">
          for status in statuses key status.group.id { <li><Card status={status}/></li> }
        </ul>
        <p class="hint">{hint(stage)}</p>
      </section>
    }
  </div>
}
