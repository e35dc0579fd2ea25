// Strikes out a line of the logbook or restores it, after showing what that would do.
import widgets/toasts
import ../rules/checks
import ../rules/logbook { Line }
import ../rules/preview
import ../store
import ../views/effects { Effects }
import ../words
import ./dialogs
import ./parts { Buttons, FormDialog, Problem }

// `line` is the line as it was when this opened. Another tab may change it meanwhile.
pub view Correction(position: Size, line: Line) {
  live is_current = store.room.lines.get(position) == line

  <FormDialog
    title={if line.is_struck { "Restore this line?" } else { "Strike out this line?" }}
    intro={
      if line.is_struck {
        "It will count again."
      } else {
        "It stays in the logbook, but the board will be as if it had never been entered."
      }
    }
    on.submit={correct(position, line)}
  >
    <p><strong>{words.dated(line.entry)}</strong></p>
    if @is_current {
      <Effects
        effects={preview.of_striking(store.room, store.board, position, not line.is_struck)}
      />
    } else {
      <Problem text="Another tab has changed this line."/>
    }
    <Buttons
      accept={if line.is_struck { "Restore it" } else { "Strike it out" }}
      is_ready={@is_current}
    />
  </FormDialog>
}

fn correct(position: Size, line: Line) {
  store.change(room => checks.correct(edit room, position, line))
  dialogs.close()
  toasts.show(if line.is_struck { "The line counts again." } else { "The line is struck out." })
}
