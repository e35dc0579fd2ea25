// Lays out every tank that a group could go into, with what each would cost the animals there.
import time
import ../calendar
import ../logging
import ../rules/checks
import ../rules/logbook { Entry, GroupId, TankId }
import ../rules/preview { Choice }
import ../rules/scenes
import ../store
import ../views/effects
import ../words
import ./parts { Buttons, DateField, FormDialog, Problem }

pub view TankChooser(group: GroupId, suggested: TankId?) {
  var date: time.Date? = calendar.date_of(calendar.today)
  var picked = suggested

  live date_problem = problem_with(group, @date)
  live choices = if calendar.day_of(@date) is some(day) and @date_problem is none {
    preview.tank_choices(store.room, store.board, group, day)
  } else {
    []
  }

  live layout = scenes.layout_on(store.room.entries(), calendar.day_of(@date) else calendar.today)
  live choice = @choices.first_where(it => it.tank.id == @picked)

  // The choices come and go as a date is typed, so `autofocus` would take the keyboard from it.
  task start_at_suggested_tank {
    if suggested is some(id) { Window.focus("choice-{Int(id)}") }
  }

  fn submit() {
    day = calendar.day_of(@date) else return
    tank = @choice?.tank.id else return
    logging.save(Entry { day, event: :moved(group, tank) })
  }

  <FormDialog
    title="Choose a tank for {words.group(group)}"
    intro="New company restarts the clock of everyone on the same water. The gentlest choices come first."
    on.submit={submit()}
  >
    <div class="fields"><DateField label="Moved on" date={edit @date}/></div>
    <Problem text={@date_problem}/>
    <div class="choices" role="radiogroup" aria-label="Tank">
      for it in @choices key it.tank.id {
        <Option
          choice={it}
          contents={words.contents(@layout, it.tank.id)}
          is_picked={it.tank.id == @picked}
          on.pick={@picked = it.tank.id}
        />
      }
    </div>
    if @choices.is_empty() and @date_problem is none {
      <p class="muted">"There's no tank for them to move to. Add one to the room first."</p>
    }
    <Buttons
      accept={@choice.map(it => "Put them in {it.tank.name}") else "Choose a tank"}
      is_ready={@choice is not none}
    />
  </FormDialog>
}

fn problem_with(group: GroupId, date: time.Date?) -> Text? {
  day = calendar.day_of(date) else return parts.no_date
  words.refusal(try checks.move_refusal(store.room, group, day, calendar.today))
}

view Option(choice: Choice, contents: Str, is_picked: Bool, on.pick) {
  <label class="choice" class.picked={is_picked}>
    <input
      type="radio"
      id="choice-{Int(choice.tank.id)}"
      name="tank"
      aria-label={choice.tank.name}
      checked={is_picked}
      on.change={on.pick()}
    />
    <span class="about">
      <span>
        <strong>{choice.tank.name}</strong> " " <small>{contents}</small>
      </span>
      for effect in choice.others key effect.group() {
        <small class="other">
          "{words.group(effect.group())}: {words.change_of_outlook(effect)} ({words.cost(effect)})"
        </small>
      }
      <small class="own">"{words.group(choice.own.group())}: {words.own_effect(choice)}"</small>
      for at, change in words.water_changes(choice.tanks) key at {
        <small class="water-change">{change}</small>
      }
    </span>
    <effects.ChoiceCost choice={choice}/>
  </label>
}
