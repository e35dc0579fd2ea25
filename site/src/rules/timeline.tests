import ./helpers { ann, bob, cat, day, room_with, t1, t2, t3, t4 }
import ./logbook { Event }

table letter(mark: Mark?) -> Str {
  none               => " "
  some(:started)     => "["
  some(:counted)     => "#"
  some(:uncounted)   => "-"
  some(:exposed)     => "e"
  some(:sick)        => "S"
  some(:remaining)   => "."
  some(:ready)       => "]"
  some(:cleared)     => "C"
  some(:suspect)     => "~"
  some(:disinfected) => "D"
}

// The lanes and the arrows for days 0 to 11, as seen on day 7. A quarantine lasts four days.
fn drawing(events: [(Int, Event)]) -> (List<Text>, List<(Int, Size, Size, Passage)>) {
  room = room_with(events, days: 4)
  shown = Board(room, day(7))
  drawn = lanes(shown, room.entries(), day(0), day(11))
  (
    drawn.map(lane => lane.cells.map(cell => Text(letter(cell.mark))).join("")),
    arrows(shown.record, drawn, day(0), day(11))
      .map(it => (it.day - day(0), it.from, it.to, it.passage)),
  )
}

test "an outbreak is drawn with the days that were lost, and an arrow for each step" {
  (rows, steps) = drawing([
    (0, :moved(ann, t1)),
    (0, :moved(bob, t1)),
    (1, :moved(cat, t2)),
    (2, :net(t2, t1)),
    (3, :fell_sick(ann)),
    (4, :moved(ann, t3)),
    (6, :net(t1, t2)),
  ])
  expect rows == ["[--SSSSS    ", "[--ee###]   ", " [----e#..] "]
  expect steps
    == [(6, 1, 2, :net), (3, 0, 1, :water), (2, 2, 0, :harmless_net), (2, 2, 1, :harmless_net)]
}

test "a lane ends when its group is cleared, unless that's recalled" {
  cleared: List<(Int, Event)> = [(0, :moved(ann, t1)), (5, :cleared(ann))]
  expect drawing(cleared).0 == ["[####C      "]
  expect drawing(cleared + [(3, :fell_sick(ann)), (3, :recovered(ann))]).0 == ["[--S-C--    "]
}

test "a net within one loop is drawn as one that carried nothing" {
  (_, steps) = drawing([
    (0, :plumbed(t1, :a)),
    (0, :plumbed(t2, :a)),
    (0, :moved(ann, t1)),
    (0, :moved(bob, t2)),
    (1, :fell_sick(ann)),
    (1, :recovered(ann)),
    (3, :net(t1, t2)),
  ])
  expect steps == [(1, 0, 1, :water), (3, 0, 1, :harmless_net), (3, 1, 0, :harmless_net)]
}

test "water that passed an illness on has a lane, and the arrows go through it" {
  (rows, steps) = drawing([
    (0, :moved(ann, t1)),
    (0, :moved(bob, t2)),
    (1, :fell_sick(ann)),
    (1, :gone(ann)),
    (2, :net(t1, t4)),
    (3, :net(t1, t3)),
    (5, :net(t3, t2)),
    (6, :disinfected(:in_tank(t1))),
  ])
  expect rows == ["[S          ", "[----e##.]  ", " e~~~~D     ", "   e~~~~~~~~"]
  expect steps == [(1, 0, 2, :water), (3, 2, 3, :net), (5, 3, 1, :net)]
}

test "a net from a group that has served its days isn't harmless while its water is suspect" {
  (_, steps) = drawing([
    (0, :moved(ann, t1)),
    (0, :moved(bob, t2)),
    (1, :fell_sick(ann)),
    (1, :recovered(ann)),
    (6, :net(t1, t2)),
  ])
  expect steps == [(1, 0, 2, :water), (6, 2, 1, :net)]
}
