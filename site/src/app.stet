// A board that moves sea creatures toward release from quarantine.
import widgets/dialog
import widgets/shortcuts
import widgets/tabs
import widgets/toasts
import widgets/tooltips
import ./dialogs/dialogs
import ./rules/checks
import ./rules/preview
import ./rules/room { Room }
import ./rules/sample
import ./store
import ./unread
import ./views/board_screen { BoardScreen }
import ./views/group_sheet { GroupSheet }
import ./views/log_table { LogTable }
import ./views/masthead
import ./views/timeline_screen { TimelineScreen }

// No screen adds a line to the logbook, or restores one, without the checks. A preview only changes
// its own copy of the room, and the sample is a fixed story.
claim never uses Room.write except [checks.write, preview.of_writing, sample.sample_room]
claim never uses Room.set_struck except [checks.correct, preview.of_striking]

// An unread room is only erased once the person has said yes.
claim before unread.erase(_) { dialog.confirm returned true }
claim never uses store.save_afresh except [unread.erase]

table Screen | label: Str {
  board      | "Board"
  timeline   | "Timeline"
  logbook    | "Logbook"
}

var screen = Screen.board

view Page() {
  var keys = shortcuts.Listener()

  <div
    class="app"
    on.keydown={if @keys.press(event, masthead.commands) is some(action) { masthead.run(action) }}
  >
    <masthead.Masthead/>
    <main>
      <masthead.Notice/>
      <tabs.Tabs
        id="screens"
        aria-label="Screens"
        items={Screen.all}
        selected={@screen}
        on.select={@screen = value}
      >
        view label(it) { {it.label} }
      </tabs.Tabs>
      <tabs.Panel id="screens">
        match @screen {
          :board => <BoardScreen/>
          :timeline => <TimelineScreen/>
          :logbook => <LogTable/>
        }
      </tabs.Panel>
    </main>
    <GroupSheet/>
    <dialogs.Dialogs/>
    <dialog.ConfirmDialog/>
    <toasts.ToastList/>
    <tooltips.Tooltips/>
  </div>
}
