// The forms that write one line in the logbook. Each shows what the line would do before it's
// saved.
import time
import ../calendar
import ../logging
import ../rules/checks
import ../rules/illness
import ../rules/logbook { Entry, Event, GroupId, Loop, TankId, Water }
import ../rules/preview
import ../store
import ../views/effects { Effects }
import ../words
import ./parts { Buttons, DateField, FormDialog, GroupField, Problem, TankField }

pub view NetForm(suggested: TankId?) {
  var from = suggested
  var to: TankId? = none

  <EntryForm
    title="Log a borrowed net"
    intro="A net carries illness one way. If it went back unrinsed, log that trip too."
    accept="Log the net"
    date_label="Borrowed on"
    event={if @from is some(from) and @to is some(to) { Event.net(from, to) } else { none }}
  >
    <TankField label="Used first in" tank={edit @from}/>
    <TankField label="Then used in" tank={edit @to}/>
  </EntryForm>
}

pub view PlumbingForm(suggested: TankId?) {
  var tank = suggested
  var supply: Loop? = Loop.a

  <EntryForm
    title="Log shared water"
    intro="Tanks on one loop share their water. If you've only just found out, give the day that it began."
    accept="Log the change"
    date_label="Since"
    event={@tank.map(id => Event.plumbed(id, @supply))}
  >
    <TankField label="Tank" tank={edit @tank}/>
    <label>
      "Water"
      <select value={edit @supply}>
        <option value="">"Its own water"</option>
        for it in Loop.all {
          <option value={it.name}>{words.loop_with_tanks(it)}</option>
        }
      </select>
    </label>
  </EntryForm>
}

pub view DisinfectionForm(suggested: Water?) {
  var water = suggested

  // A tank that's on a loop today may have had its own water on the day that's entered.
  live waters =
    Loop.all.map(it => Water.on_loop(it)) + store.room.tanks.map(it => Water.in_tank(it.id))

  <EntryForm
    title="Log a disinfection"
    intro="It cleans a whole loop, or a tank on its own water, while no animals are on it. It undoes no earlier exposure."
    accept="Log the disinfection"
    date_label="Disinfected on"
    event={@water.map(it => Event.disinfected(it))}
  >
    <label>
      "Water"
      <select
        value={@waters.find_where(it => it == @water)}
        on.change={@water = if value is some(at) { @waters.get(at) } else { none }}
      >
        <option value="">"Choose a loop or a tank"</option>
        for at, it in @waters key at {
          <option value={at}>
            match it {
              :on_loop(shared) => "{words.loop_with_tanks(shared)}"
              :in_tank(id) => "{words.tank_with_groups(id)}"
            }
          </option>
        }
      </select>
    </label>
  </EntryForm>
}

pub view IllnessForm(suggested: GroupId?) {
  var group = suggested

  <EntryForm
    title="Report an illness"
    intro="Contacts are followed from this day on, so give the earliest day that they could have been infectious."
    accept="Report and trace"
    date_label="Sick since"
    event={@group.map(id => Event.fell_sick(id))}
  >
    <GroupField group={edit @group}/>
    view caution(entry) { <RecoveryWarning entry={entry}/> }
  </EntryForm>
}

// The page can't know whether an illness from before a recovery is the old one or a new one.
view RecoveryWarning(entry: Entry) {
  group = entry.event.group() else return
  day = calendar.short(illness.next_recovery(store.room.lines, group, entry.day) else return)

  <p class="alert warning" role="alert">
    "Their recovery of {day} ends this illness. If it's a new one, report it from {day} on."
  </p>
}

pub view RecoveryForm(group: GroupId) {
  <EntryForm
    title="{words.group(group)} recovered"
    intro="Their clock runs from their last sick day, and so do those of the groups on their water."
    accept="Log the recovery"
    date_label="Last sick day"
    event={Event.recovered(group)}
  ></EntryForm>
}

pub view ClearanceForm(group: GroupId) {
  <EntryForm
    title="Log an earlier clearance for {words.group(group)}"
    intro="They leave their tank on that day, after the moves that are already logged for it. If that was too soon, they're recalled."
    accept="Log the clearance"
    date_label="Cleared on"
    days_ago={1}
    event={Event.cleared(group)}
  ></EntryForm>
}

pub view LossForm(group: GroupId) {
  <EntryForm
    title="{words.group(group)} lost or sent away"
    intro="They leave the board. Their contacts are kept, in case an illness comes to light."
    accept="Take them off the board"
    date_label="Left on"
    event={Event.gone(group)}
  ></EntryForm>
}

// `event` is none until the fields that are passed as children have been filled in. The date
// starts at `days_ago` before today. `caution` is anything more that a form has to say of its
// entry, whether or not that's refused.
view EntryForm(
  title: Str,
  intro: Str,
  accept: Str,
  date_label: Str,
  event: Event?,
  days_ago: Int = 0,
  caution: view(Entry),
  children: view(),
) {
  var date: time.Date? = calendar.date_of(calendar.today - days_ago)
  var note = ""

  live entry = draft(event, @date)
  live problem = problem_with(@entry, @date)
  live effects = if @entry is some(entry) and @problem is none {
    preview.of_writing(store.room, store.board, entry)
  } else {
    none
  }

  <FormDialog
    title={title}
    intro={intro}
    on.submit={if @entry is some(entry) { logging.save(Entry { ..entry, note: @note.trim() }) }}
  >
    <div class="fields">
      children()
      <DateField label={date_label} date={edit @date}/>
      <label>"Note (optional)" <input value={edit @note}/></label>
    </div>
    <Problem text={@problem}/>
    if @entry is some(entry) { caution(entry) }
    if @effects is some(effects) { <Effects preview={effects}/> }
    <Buttons accept={accept} is_ready={@effects is not none}/>
  </FormDialog>
}

fn draft(event: Event?, date: time.Date?) -> Entry? {
  Entry { day: try calendar.day_of(date), event: try event }
}

fn problem_with(entry: Entry?, date: time.Date?) -> Text? {
  if calendar.day_of(date) is none { return parts.no_date }
  words.refusal(try checks.refusal(store.room, try entry, calendar.today))
}
