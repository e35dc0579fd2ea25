// Strikes out a line of the logbook or restores it, after showing what that would do.
import widgets/toasts
import ../calendar
import ../rules/checks
import ../rules/logbook { Line }
import ../rules/preview
import ../store
import ../views/effects { Effects }
import ../words
import ./dialogs
import ./parts { Buttons, FormDialog, Problem }

// `line` is the line as it was when this opened. Another tab may change it meanwhile.
pub view Correction(position: Size, line: Line) {
  live refusal = checks.correction_refusal(store.room, position, line, calendar.today)

  <FormDialog
    title={if line.is_struck { "Restore this line?" } else { "Strike out this line?" }}
    intro={
      if line.is_struck {
        "It will count again."
      } else {
        "It stays in the logbook, but the board will be as if it had never been entered."
      }
    }
    on.submit={correct(position, line)}
  >
    <p><strong>{words.dated(line.entry)}</strong></p>
    if @refusal is some(refusal) {
      <Problem text={words.refusal(refusal)}/>
    } else {
      <Effects
        preview={preview.of_striking(store.room, store.board, position, not line.is_struck)}
      />
    }
    <Buttons
      accept={if line.is_struck { "Restore it" } else { "Strike it out" }}
      is_ready={@refusal is none}
    />
  </FormDialog>
}

fn correct(position: Size, line: Line) {
  today = calendar.today
  store.change(room => checks.correct(edit room, position, line, today)) catch refusal {
    return toasts.show(words.refusal(refusal), kind: :error)
  }

  dialogs.close()
  toasts.show(if line.is_struck { "The line counts again." } else { "The line is struck out." })
}
