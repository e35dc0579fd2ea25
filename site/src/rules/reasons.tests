import ./board { Board }
import ./helpers { ann, bob, cat, day, room_with, t1, t2, t3 }
import ./logbook { Event }

// Ann is sick on day 2 alone, when a net goes from her tank to Bob's.
const outbreak: List<(Int, Event)> = [
  (0, :moved(ann, t1)),
  (0, :moved(bob, t2)),
  (0, :moved(cat, t3)),
  (2, :fell_sick(ann)),
  (2, :recovered(ann)),
  (2, :net(t1, t2)),
]

fn conditions(events: [(Int, Event)], today: Int) -> List<Condition?> {
  Board(room_with(events), day(today)).statuses.map(status => condition(status, day(today)))
}

test "a group shows as exposed until it's ready" {
  expect conditions(outbreak, 9) == [:exposed, :exposed, none, none]
  expect conditions(outbreak, 11) == [:exposed, :exposed, :ready, none]
  expect conditions(outbreak, 12) == [:ready, :ready, :ready, none]
}

test "a carrier that's moved in with others isn't said to have caught it from them" {
  record = Board(room_with(outbreak + [(5, :moved(bob, t3))]), day(6)).record
  expect latest_cause(record, bob)?.cause is some(:mixed(_))
  expect latest_cause(record, cat)?.cause is some(:caught(_, _))
}
