// Adds a tank, or renames one.
import unicode
import ../rules/logbook { TankId }
import ../rules/room { Tank }
import ../store
import ./dialogs
import ./parts { Buttons, FormDialog, Problem }

// `seen` is the tank as it was when this opened, and is none for a new one.
pub view TankForm(seen: Tank?) {
  var name = seen?.name else ""
  var problem: Text? = none

  fn submit() {
    @problem = problem_with(seen?.id, @name)
    if @problem is not none { return }
    save(seen, unicode.trim(@name)) catch failure {
      @problem = match failure {
        room.Overtaken(_) => parts.overtaken("tank")
        room.OutOfIds(_) => parts.out_of_ids
      }
    }
  }

  <FormDialog
    title={if seen is none { "Add a tank" } else { "Rename tank" }}
    intro="A tank has its own water until you put it on a loop, from the menu under its name."
    on.submit={submit()}
  >
    <label>"Name" <input value={edit @name}/></label>
    <Problem text={@problem}/>
    <Buttons accept={if seen is none { "Add it" } else { "Save" }} is_ready/>
  </FormDialog>
}

// A net that's logged against the wrong tank hides an exposure, so names have to differ.
fn problem_with(id: TankId?, name: Str) -> Text? {
  if unicode.trim(name).is_empty() { return "Give the tank a name." }
  twin = try store.room.tanks.first_where(
    tank => tank.id != id and unicode.name_key(tank.name) == unicode.name_key(name)
  )
  "There's already a tank called {twin.name}."
}

fn save(seen: Tank?, name: Str) {
  store.change(it => if seen is some(known) {
    it.rename_tank(known, name)
  } else {
    it.add_tank(name)
  })

  dialogs.close()
}
