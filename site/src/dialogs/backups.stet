// Saves the room to a file, and replaces it with another.
import browser
import json
import widgets/dialog
import ../calendar
import ../rules/room { Room }
import ../rules/sample
import ../store { Saved }
import ../unread
import ./dialogs
import ./parts { Buttons, FormDialog, Problem }

pub fn download() {
  store.catch_up()
  Files.download(
    File([json.encode(store.room)], "quarantine-{calendar.date_of(calendar.today)}.json")
  )
}

pub fn download_unread(text: Str) { Files.download(File([text], "quarantine-unread.txt")) }

pub action dismiss_unread() {
  skip if running

  seen = copy unread.texts
  is_sure = await dialog.confirm(
    "Dismiss this warning?",
    detail: "The text that couldn't be read will be gone from this browser. Save it first if you may need it.",
    accept: "Dismiss it",
    is_destructive: true,
  )
  if is_sure { unread.erase(seen) }
}

pub action start_over(with_sample: Bool) {
  skip if running

  store.catch_up()
  if not store.is_untouched {
    is_sure = await dialog.confirm(
      "Replace this room?",
      detail: "Its groups, tanks and logbook will be gone from this browser. Save a copy first if you need them.",
      accept: "Replace it",
      is_destructive: true,
    )
    if not is_sure { return }
  }

  store.replace_with(
    if with_sample { store.sample_saved() } else { Saved { room: sample.empty_room() } }
  )
}

pub view OpenForm() {
  var opened: Room? = none
  var problem: Text? = none

  action read(file: File) {
    restart if running

    (@opened, @problem) = (none, none)
    text = await Files.read_text(file)
    @opened = json.try_decode<Room>(text else "")
    if @opened is none { @problem = "That file isn't a saved copy of a room." }
  }

  fn submit() {
    store.replace_with(Saved { room: @opened else return })
    dialogs.close()
  }

  <FormDialog
    title="Open a saved copy"
    intro="It takes the place of the room that's here now."
    on.submit={submit()}
  >
    <label>
      "File" <input type="file" accept=".json" on.change={for file in event.files { read(file) }}/>
    </label>
    <Problem text={@problem}/>
    if @opened is some(it) {
      <p role="status">
        "It has {it.groups.size.with_noun("group", "groups")}, {it.tanks.size.with_noun("tank", "tanks")} and {it.lines.size.with_noun("line", "lines")} in its logbook."
      </p>
    }
    <Buttons accept="Replace this room" is_ready={@opened is not none}/>
  </FormDialog>
}
