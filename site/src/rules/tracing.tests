import ./helpers { ann, bob, cat, day, dot, room_with, t1, t2 }
import ./logbook { GroupId }
import ./scenes { Net }

fn at(number: Int, turn: Size = 0) -> Time { Time { day: day(number), turn } }

fn net(time: Time, from: GroupId, to: GroupId) -> Contact {
  Contact { time, from: :group(from), to: :group(to), via: :net(Net { from: t1, to: t2 }) }
}

// What's traced if Ann is sick on day 5, and every quarantine is ten days long.
fn traced(contacts: [Contact], cause: Cause = :sick) -> List<Exposure> {
  trace([Exposure { host: :group(ann), time: at(5), cause }], contacts, Context {
    groups: room_with([]).groups,
    suspect_days: 21,
    disinfections: [],
  })
}

fn reached(contacts: [Contact]) -> List<GroupId> {
  traced(contacts)[1..].filter_map(it => it.host.group_id())
}

test "illness goes down a chain of contacts, in whatever order they're listed" {
  found = traced([net(at(9), cat, dot), net(at(7), bob, cat), net(at(5), ann, bob)])
  expect chain_to(found, found[3]).filter_map(it => (try it.host.group_id(), it.time))
    == [(ann, at(5)), (bob, at(5)), (cat, at(7)), (dot, at(9))]
}

test "it doesn't go back in time, even within a day" {
  expect reached([net(at(4), ann, bob)]) == []
  expect reached([net(at(6), ann, bob), net(at(5), bob, cat)]) == [bob]
  expect reached([net(at(5, turn: 2), ann, bob), net(at(5, turn: 1), bob, cat)]) == [bob]
}

test "it doesn't go against the direction of a net" { expect reached([net(at(6), bob, ann)]) == [] }

test "a group stops being a carrier once its full days have passed" {
  expect reached([net(at(14), ann, bob), net(at(15), ann, cat)]) == [bob]
}

test "water that goes on being shared passes an exposure only on the day" {
  still_shared = Contact {
    time: at(6),
    from: :group(ann),
    to: :group(bob),
    via: :same_water(:in_tank(t1)),
  }

  expect reached([still_shared]) == []
  expect reached([Contact { ..still_shared, time: at(5, turn: 3) }]) == [bob]
  expect reached([Contact { ..still_shared, via: :new_water(:in_tank(t1)) }]) == [bob]
}

test "a healthy newcomer passes nothing along a net" {
  expect traced([net(at(6), ann, bob)], cause: :entered).size == 1
}

// If each exposure searched all the contacts, or each contact all the exposures, this would run out
// of time.
test "the work of tracing doesn't grow with the square of the logbook" {
  size = 60_000
  contacts = List.filled_by(size, it => net(at(5 + it), GroupId(1 + it), GroupId(2 + it)))
  expect traced(contacts).size == size + 1
}
