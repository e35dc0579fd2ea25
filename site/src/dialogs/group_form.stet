// Records a new arrival, or changes a group's details after showing what that would do.
import time
import unicode
import ../calendar
import ../rules/logbook { GroupId }
import ../rules/preview { Preview }
import ../rules/room { Count, Days, Details, Group, Kind }
import ../store
import ../views/card { Portrait }
import ../views/effects { Effects }
import ./dialogs
import ./parts { Buttons, DateField, FormDialog, Problem }

const usual_days = 21

// `seen` is the group as it was when this opened, and is none for a new one.
pub view GroupForm(seen: Group?) {
  var name = seen?.details.name else ""
  var kind = seen?.details.kind else Kind.fish
  var count: Int? = seen?.details.count else 1
  var days: Int? = seen?.details.days else usual_days
  var date: time.Date? = calendar.date_of(seen?.details.arrived else calendar.today)
  var problem: Text? = none

  live draft: Details? = read_fields(seen?.id, @name, @kind, @count, @days, @date) catch _ { none }
  live effects = effects_of(seen, @draft)

  fn submit() {
    details = read_fields(seen?.id, @name, @kind, @count, @days, @date) catch Mistake { text } {
      @problem = text
      return
    }

    save(seen, details) catch failure {
      @problem = match failure {
        room.Overtaken(_) => parts.overtaken("group")
        room.OutOfIds(_) => parts.out_of_ids
      }
    }
  }

  <FormDialog
    title={if seen is none { "New arrival" } else { "Edit group" }}
    intro="A group is animals that came together and are kept together. Its clock starts when it goes into a tank."
    on.submit={submit()}
  >
    <div class="fields">
      <label>"Name" <input placeholder="Such as Banggai cardinals" value={edit @name}/></label>
      <label>"How many" <input inputmode="numeric" value={edit @count}/></label>
      <DateField label="Arrived on" date={edit @date}/>
      <label>"Days of quarantine" <input inputmode="numeric" value={edit @days}/></label>
    </div>
    <div class="kinds" role="radiogroup" aria-label="Picture">
      for choice in Kind.all {
        <label class.picked={choice == @kind}>
          <input type="radio" name="kind" checked={choice == @kind} on.change={@kind = choice}/>
          <Portrait kind={choice}/>
          {choice.label}
        </label>
      }
    </div>
    <Problem text={@problem}/>
    if @effects is some(effects) { <Effects preview={effects}/> }
    <Buttons accept={if seen is none { "Add group" } else { "Save" }} is_ready/>
  </FormDialog>
}

fn effects_of(seen: Group?, draft: Details?) -> Preview? {
  preview.of_editing(store.room, store.board, try seen, try draft)
}

fn save(seen: Group?, details: Details) {
  store.change(it => if seen is some(known) {
    it.set_details(known, details)
  } else {
    it.add_group(details)
  })

  dialogs.close()
}

data Mistake { text: Text }

fn read_fields(
  id: GroupId?,
  name: Str,
  kind: Kind,
  count: Int?,
  days: Int?,
  date: time.Date?,
) -> Details {
  if unicode.trim(name).is_empty() { fail Mistake { text: "Give the group a name." } }
  arrived = calendar.day_of(date) else fail Mistake { text: parts.no_date }
  if arrived > calendar.today { fail Mistake { text: "That day hasn't come yet." } }
  if store.room.entries()
      .any(entry => id is not none and entry.event.group() == id and entry.day < arrived) {
    fail Mistake { text: "The logbook has them in the room before that day." }
  }

  // An illness that's reported for the wrong group hides an exposure, and a name and a day are all
  // that tell groups apart there.
  if store.room.groups.first_where(group => {
    group.id != id
      and group.details.arrived == arrived
      and unicode.name_key(group.details.name) == unicode.name_key(name)
  }) is some(twin) {
    fail Mistake {
      text: "A group called {twin.details.name} arrived that day too. Give this one another name.",
    }
  }

  Details {
    name: unicode.trim(name),
    kind,
    count: Count.of(count else 0)
      else fail Mistake { text: "There has to be at least one animal." },
    arrived,
    days: Days.of(days else 0)
      else fail Mistake { text: "A quarantine lasts from 1 to {room.max_days} days." },
  }
}
