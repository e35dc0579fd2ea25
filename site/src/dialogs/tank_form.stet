// Adds a tank, or renames one.
import unicode
import ../rules/logbook { TankId }
import ../store
import ./dialogs
import ./parts { Buttons, FormDialog, Problem }

// `id` is none for a new tank.
pub view TankForm(id: TankId?) {
  var name = store.room.tanks.first_where(tank => tank.id == id)?.name else ""
  var problem: Text? = none

  fn submit() {
    @problem = problem_with(id, @name)
    if @problem is none { save(id, unicode.trim(@name)) }
  }

  <FormDialog
    title={if id is none { "Add a tank" } else { "Rename tank" }}
    intro="A tank has its own water until you put it on a loop, from the menu under its name."
    on.submit={submit()}
  >
    <label>"Name" <input value={edit @name}/></label>
    <Problem text={@problem}/>
    <Buttons accept={if id is none { "Add it" } else { "Save" }} is_ready/>
  </FormDialog>
}

// A net that's logged against the wrong tank hides an exposure, so names have to differ.
fn problem_with(id: TankId?, name: Str) -> Text? {
  if unicode.trim(name).is_empty() { return "Give the tank a name." }
  twin = try store.room.tanks.first_where(
    tank => tank.id != id and unicode.name_key(tank.name) == unicode.name_key(name)
  )
  "There's already a tank called {twin.name}."
}

fn save(id: TankId?, name: Str) {
  store.change(room => if id is some(known) {
    room.rename_tank(known, name)
  } else {
    room.add_tank(name)
  })

  dialogs.close()
}
