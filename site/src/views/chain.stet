// The steps by which a group or a tank came to be exposed.
import ../calendar
import ../rules/telling
import ../rules/tracing { Exposure }
import ../store
import ../words
import ./card { Portrait, WaterPortrait }
import ./correct_button { CorrectButton }

// The children are its heading.
pub view Chain(last: Exposure, children: view()) {
  <section class="listing">
    <h3>children()</h3>
    <ol class="chain">
      for at, step in telling.steps_to(store.board.record, last) key at {
        <li>
          if step.host is :tank(_) { <WaterPortrait/> }
          if step.host is :group(id) and store.room.group(id) is some(group) {
            <Portrait kind={group.details.kind}/>
          }
          <div>
            <strong>"{words.exposed(step)}, {calendar.short(step.time.day)}"</strong>
            <small>{words.cause(step.cause)}</small>
          </div>
          if net_line(step) is some(position) { <CorrectButton position={position}/> }
        </li>
      }
    </ol>
  </section>
}

// Where the net that brought this exposure is in the logbook.
fn net_line(step: Exposure) -> Size? {
  :caught(contact, _) = step.cause else return none
  :net(net) = contact.via else return none
  store.room.lines.find_where(line => {
    not line.is_struck
      and line.entry.day == step.time.day
      and line.entry.event == :net(net.from, net.to)
  })
}
