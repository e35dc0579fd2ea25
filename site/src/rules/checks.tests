import random
import ./board { Board }
import ./helpers { ann, bob, day, room_with, t1, t2, t3 }
import ./model { Story, When, event_for, last_day, long_story, outlook_of }
import ./preview

// Why an entry is refused on day 12. Ann has been in T1 since day 2, and was sick on days 3 to 5.
fn refused(on: Int, event: Event, earlier: List<(Int, Event)> = []) -> Refusal? {
  room = room_with(earlier + [(2, :moved(ann, t1)), (3, :fell_sick(ann)), (5, :recovered(ann))])
  refusal(room, Entry { day: day(on), event }, day(12))
}

// A logbook, the line in it that's struck out, and why that one can't be restored.
const restorations: List<(List<(Int, Event)>, Size, Refusal?)> = [
  ([(2, :moved(ann, t1)), (2, :gone(ann))], 0, none),
  ([(2, :moved(ann, t1)), (2, :gone(ann))], 1, none),
  ([(2, :gone(ann)), (2, :moved(ann, t1))], 0, :before_last_line(day(2))),
  ([(2, :gone(ann)), (2, :moved(ann, t1))], 1, :after_leaving(day(2))),
  ([(2, :gone(ann)), (2, :fell_sick(ann))], 1, none),
  ([(3, :fell_sick(ann)), (2, :gone(ann))], 0, :after_leaving(day(2))),
  ([(-1, :moved(ann, t1))], 0, :before_arrival(day(0))),
  ([(2, :moved(ann, t1)), (3, :cleared(ann))], 1, none),
  ([(2, :net(t1, t2))], 0, none),
  ([(2, :moved(ann, t1)), (3, :disinfected(:in_tank(t1)))], 1, none),
]

test "an entry has to fall between a group's arrival and today" {
  expect refused(13, :net(t1, t2)) == :in_the_future
  expect refused(-1, :moved(bob, t1)) == :before_arrival(day(0))
  expect refused(0, :moved(bob, t1)) is none and refused(12, :moved(bob, t1)) is none
}

test "an entry that says nothing new is refused" {
  expect refused(2, :moved(ann, t1)) == :changes_nothing and refused(1, :moved(ann, t1)) is none
  expect refused(4, :plumbed(t1, none)) == :changes_nothing and refused(4, :plumbed(t1, :a)) is none
  expect refused(4, :net(t1, t1)) == :same_tank
  expect refused(4, :fell_sick(ann)) == :already_sick and refused(2, :fell_sick(ann)) is none
  expect refused(6, :recovered(ann)) == :not_sick and refused(4, :recovered(ann)) is none
}

test "a disinfection has to be of a whole water, with no animals on it at that point" {
  (tank, shared) = (Event.disinfected(:in_tank(t2)), Event.disinfected(:on_loop(:a)))
  expect refused(4, tank) is none and refused(4, shared) is none
  expect refused(13, tank) == :in_the_future
  expect refused(4, tank, [(4, :plumbed(t2, :a))]) == :on_a_loop(:a)
  expect refused(4, tank, [(4, :moved(bob, t2))]) == :has_animals
  expect refused(4, tank, [(4, :moved(bob, t2)), (4, :gone(bob))]) is none
  expect refused(2, shared, [(0, :plumbed(t1, :a))]) == :has_animals
  expect refused(1, shared, [(0, :plumbed(t1, :a))]) is none
}

test "news that undoes a disinfection isn't refused for its sake" {
  cleaned: List<(Int, Event)> = [(6, :disinfected(:in_tank(t2)))]
  expect refused(5, :moved(bob, t2), cleaned) is none
  expect refused(5, :plumbed(t2, :a), cleaned) is none
}

test "a group can't be cleared early" {
  expect refused(12, :cleared(ann)) == :not_ready
  expect refused(12, :cleared(bob), [(3, :moved(bob, t2))]) == :not_ready
  expect refused(12, :cleared(bob), [(2, :moved(bob, t2))]) is none
}

test "an earlier clearance isn't refused for its days, though today's is" {
  stay = (0, Event.moved(bob, t2))
  cleared = Event.cleared(bob)
  expect refused(9, cleared, [stay]) is none and refused(10, cleared, [stay]) is none
  expect refused(13, cleared, [stay]) == :in_the_future
  expect refused(-1, cleared, [stay]) == :before_arrival(day(0))
  for event in [Event.net(t1, t2), :moved(ann, t2), :fell_sick(bob)] {
    expect refused(10, cleared, [stay, (10, event)]) is none
    expect refused(10, cleared, [stay, (11, event)]) is none
    expect refused(12, cleared, [stay, (10, event)]) == :not_ready
  }
}

test "a clearance needs its group in a tank as that day ends" {
  expect refused(11, :cleared(bob)) == :not_in_a_tank
  expect refused(1, :cleared(ann)) == :not_in_a_tank
  for exit in [Event.cleared(bob), :gone(bob)] {
    expect refused(11, :cleared(bob), [(0, :moved(bob, t2)), (11, exit)]) == :not_in_a_tank
  }
}

test "an earlier clearance can't come before its group's move, clearance or loss" {
  stay = (0, Event.moved(bob, t2))
  cleared = Event.cleared(bob)
  for later in [Event.moved(bob, t3), cleared, :gone(bob)] {
    expect refused(10, cleared, [(11, later), stay]) == :moved_since(day(11))
  }

  expect refused(11, cleared, [stay, (11, :moved(bob, t3))]) is none
  expect refused(10, cleared, [stay, (11, :plumbed(t2, :a))]) is none

  // A room from another time zone can have a line for tomorrow.
  expect refused(11, cleared, [stay, (13, :moved(bob, t3))]) == :moved_since(day(13))
  expect refused(12, cleared, [stay, (13, :moved(bob, t3))]) is none
}

test "nothing happens to a group after it's gone, though an illness can be found later" {
  expect refused(1, :gone(ann)) == :before_last_line(day(5))
  expect refused(4, :gone(ann)) == :before_last_line(day(5)) and refused(5, :gone(ann)) is none
  expect refused(8, :moved(ann, t2), [(8, :gone(ann))]) == :after_leaving(day(8))
  expect refused(9, :fell_sick(ann), [(8, :gone(ann))]) == :after_leaving(day(8))
  expect refused(7, :fell_sick(ann), [(8, :gone(ann))]) is none
}

test "a line is only restored where it falls within its group's stay" {
  for _, (events, position, expected) in restorations {
    var room = room_with(events)
    room.set_struck(position, true)
    expect correction_refusal(room, position, room.lines[position], day(12)) == expected
  }
}

test "an entry about a group or a tank that isn't there is refused" {
  expect refused(4, :fell_sick(GroupId(99))) == :not_in_the_room
  expect refused(4, :net(t1, logbook.TankId(99))) == :not_in_the_room
}

test "a clearance is written just when the model has the days complete, and it then stands" (
  seed: u64,
  first: When,
  more: When,
) {
  (story, today) = (long_story(seed), first + more)
  room = story.room()
  for index, expected in story.outlooks(today) {
    id = room.groups[index].id
    was_lost = story.steps.any(it => it.0 < today and it.1 == :lose(index))
    is_ready =
      expected.standing is :observed(_) and expected.ready is some(ready) and ready <= day(today)
    var saved = copy room
    _ = write(edit saved, Entry { day: day(today), event: :cleared(id) }, day(today)) catch _ {}
    is_written = saved != room
    expect is_written == (is_ready and not was_lost)
    if is_written {
      expect Board(saved, day(today)).statuses[index].standing == :cleared(day(today))
    }
  }
}

// The story as it would have been written, had the clearance been logged last thing on its day.
fn cleared_on_time(story: Story, group: model.Index, on: When) -> Story {
  (so_far, since) = (story.steps.filter(it => it.0 <= on), story.steps.filter(it => it.0 > on))
  Story { ..story, steps: so_far + [(on, :clear(group))] + since }
}

test "a late clearance is written for a group in a tank, and gives the board of one logged on time" (
  seed: u64,
) {
  (story, today) = (long_story(seed), last_day + 1)
  room = story.room()
  before = Board(room, day(today))
  for on in 0..=last_day {
    for index, then in story.outlooks(on) {
      entry = Entry { day: day(on), event: event_for(:clear(index)) }
      is_due = then.standing is :observed(_) and then.ready is some(ready) and ready <= day(on)
      is_barred = story.steps.any(((when, step)) => {
        (when < on and step == :lose(index))
          or (when > on and step is :move(who, _) | :clear(who) | :lose(who) and who == index)
      })

      var saved = copy room
      _ = write(edit saved, entry, day(today)) catch _ {}
      expect (saved != room) == (then.standing is :observed(_) and not is_barred)
      if saved == room { continue }

      (after, on_time) = (Board(saved, day(today)), cleared_on_time(story, index, on))
      expect after.statuses == Board(on_time.room(), day(today)).statuses
      expect after.statuses.map(it => outlook_of(it)) == on_time.outlooks(today)
      expect room.tanks.map(tank => after.clean_day(tank.id)) == on_time.clean_days(today)
      effects = preview.of_writing(room, before, entry).effects
      expect effects.map(it => it.after) == after.statuses

      // Nothing but their own illness can reach them once they've left.
      fell_sick = story.steps.any(it => it.0 > on and it.1 == :sicken(index))
      is_recalled = fell_sick or not is_due
      expect after.statuses[index].standing
        == if is_recalled { :recalled(day(on)) } else { :cleared(day(on)) }
      expect effects[index].is_a_change() and effects[index].brings_recall() == is_recalled
    }
  }
}

// Each group's status and each tank's clean day, once the checks have had this news in this order.
fn board_after(room: Room, news: [Entry], today: Day) -> (List<board.Status>, List<Int?>) {
  var saved = copy room
  for entry in news {
    _ = write(edit saved, entry, today) catch _ {}
  }

  shown = Board(saved, today)
  (shown.statuses, room.tanks.map(tank => shown.clean_day(tank.id)))
}

test "late news of a net and a clearance gives the same board in either order" (seed: u64) {
  (room, today) = (long_story(seed).room(), day(last_day + 1))
  var dice = random.new(seed)
  for on in 0..=last_day {
    clearance = Entry { day: day(on), event: event_for(:clear(dice.below(4))) }
    for lent_on in [on, dice.below(last_day + 1)] {
      net = Entry { day: day(lent_on), event: event_for(:lend(dice.below(4), dice.below(4))) }
      expect board_after(room, [net, clearance], today)
        == board_after(room, [clearance, net], today)
    }
  }
}

// Tries a long story's lines through the checks, striking out and restoring some along the way.
// It stays within a few days, and has many losses, so that they often tie with the other lines.
fn room_as_checked(seed: u64) -> Room {
  var room = room_with([]), dice = random.new(seed)
  for _, (when, step) in long_story(seed).steps {
    event = event_for(if dice.below(4) == 0 { :lose(dice.below(4)) } else { step })
    _ = write(edit room, Entry { day: day(when % 3), event }, day(last_day)) catch _ {}
    if not room.lines.is_empty() and dice.below(2) == 0 {
      position = dice.below(room.lines.size)
      _ = correct(edit room, position, copy room.lines[position], day(last_day)) catch _ {}
    }
  }

  room
}

test "whatever is written and corrected, the living can be logged and the lost aren't sick" (
  seed: u64,
) {
  (room, today) = (room_as_checked(seed), day(last_day))
  for status in Board(room, today).statuses {
    id = status.group.id
    if status.standing is :gone(_) {
      expect not status.is_sick
      continue
    }

    news: Event = if status.is_sick { :recovered(id) } else { :fell_sick(id) }
    expect refusal(room, Entry { day: today, event: news }, today) is none
    expect (refusal(room, Entry { day: today, event: :cleared(id) }, today) is none)
      == status.can_be_cleared(today)
  }
}
