// Keeps a near miss from clearing a group. The sortable board drops a card in the nearest list,
// however far off that is, and only Cleared has no form to stop a slip. So a drag only counts there
// if it ends over that column. near_miss.css sees to it that such a drag does land there.
import page

// The mouse or finger that's on a card, with its place in the window once it has moved.
type Pointer = unused | pressed | moved(id: Int, x: F64, y: F64)

// `is_pressed` is whether a mouse or a finger is down on a card.
pub helper guard(is_pressed: Bool) {
  var pointer = Pointer.unused

  // The columns shrink when a card leaves the longest, but Cleared mustn't slip from under it. So
  // it keeps the height that it had when the card was pressed.
  pub var cleared_height = 0.0

  task follow_presses {
    restart on is_pressed

    @pointer = if is_pressed { :pressed } else { :unused }
    @cleared_height = if is_pressed { cleared_box().height } else { 0.0 }
  }

  pub fn follow(event: PointerEvent) {
    is_another_finger = @pointer is :moved(id, _, _) and id != event.id
    if is_pressed and not is_another_finger {
      @pointer = :moved(event.id, event.client_x, event.client_y)
    }
  }

  // Whether a card from another column, let go now, wasn't aimed at Cleared.
  pub fn misses_cleared() -> Bool {
    match @pointer {
      // The keys and taps name their list outright.
      :unused => false

      // A finger lifts a card by resting on it. If it never moved, it's still where the card was,
      // and only the page's shifting or scrolling can have made Cleared the nearest list.
      :pressed => true
      :moved(_, x, y) => {
        box = cleared_box()
        not (box.x <= x <= box.x + box.width and box.y <= y <= box.y + box.height)
      }
    }
  }
}

// This goes around all that a card can be dragged over, which has to include the Cleared column.
pub view Guarded(watcher: guard, children: view(), ...div) {
  <div
    class="guarded"
    style.--cleared-height="{watcher.cleared_height}px"
    on.pointermove={watcher.follow(event)}
    ...
  >
    children()
  </div>
}

fn cleared_box() -> page.Rect {
  page.rect("[data-stage=cleared]") else panic("the board has a Cleared column")
}
