// One group, as it's shown in a column.
import icons { Icon }
import ../calendar
import ../dialogs/dialogs
import ../moves
import ../rules/board { Status }
import ../rules/reasons
import ../rules/room { Kind }
import ../words
import ./creature { Creature }
import ./group_sheet

pub view Card(status: Status) {
  live details = status.group.details
  live condition = reasons.condition(status, calendar.today)

  <article class="group" data-condition={@condition?.name} aria-label={@details.name}>
    <Portrait kind={@details.kind}/>
    <div class="body">
      <header>
        <h3>
          <button class="link" on.click={group_sheet.inspect(status.group.id)}>
            {@details.name}
          </button>
        </h3>
        <Badge status={status}/>
        <span class="place">"×{@details.count} · {words.place(status)}"</span>
      </header>
      <p class="reason">{words.reason(status)}</p>
      if status.is_in_quarantine() { <Clock status={status}/> }
      <NextStep status={status}/>
    </div>
  </article>
}

// These do what a drag would, for whoever would rather press a button.
view NextStep(status: Status) {
  live name = status.group.details.name

  <div class="next">
    if status.can_be_cleared(calendar.today) {
      <button
        class="small"
        aria-label="Clear {@name}"
        on.click={moves.clear_by_button(status.group.id)}
      >
        <Icon name={icons.check}/>
        "Clear"
      </button>
    }
    if status.standing is :waiting | :recalled(_) {
      <button
        class="small"
        aria-label="Choose a tank for {@name}"
        on.click={dialogs.open(:choose_tank(status.group.id, none))}
      >
        "Choose a tank"
      </button>
    }
  </div>
}

pub view Portrait(kind: Kind) {
  <span class="portrait"><Creature kind={kind}/></span>
}

pub view WaterPortrait() {
  <span class="portrait water"><Icon name={icons.droplets}/></span>
}

pub view Badge(status: Status) {
  if reasons.condition(status, calendar.today) is some(condition) {
    <span class="badge" data-condition={condition.name}>{condition.label}</span>
  }
}

// A bar with a notch for each day of the quarantine.
pub view Clock(status: Status) {
  live days = status.group.details.days
  live served = reasons.days_served(status, calendar.today)

  <div class="clock" data-condition={reasons.condition(status, calendar.today)?.name}>
    <div class="bar" class.notched={@days <= 45} aria-hidden="true">
      for day in 0..@days { <span class.served={day < @served}></span> }
    </div>
    <span class="tally">"{@served} of {words.days(@days)}"</span>
    <strong class="outlook">{words.outlook(status)}</strong>
  </div>
}
