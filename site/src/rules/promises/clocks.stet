// Which day a group's clock runs from. Rule 2 says that it's never too early, and these say the
// rest.
import ../board { Board, Status }
import ../chains { Route }
import ../evidence
import ../facts
import ../logbook { GroupId }
import ../relays
import ../room { Room }
import ../scenes { Time }
import ./rule_1_forward
import ./rule_2_full_days

// No group is kept waiting for nothing: the logbook gives an exposure on its clock's day.
pub proof fn every_clock_has_a_reason(room: Room, board: Board, status: Status) {
  require board.is_of(room) and board.statuses.has(status)
  claim if status.start is some(day) {
    day <= board.today()
      and rule_2_full_days.is_restarted(board.record.history, room, status.group.id, day)
  }

  spec record = board.record
  at = record.exposures.find_where(
    it => it.host == :group(status.group.id) and it.time.day == status.start
  ) else return
  spec latest = record.exposures[at]
  match latest.cause {
    :sick => evidence.sick_days_are_as_logged(record, status.group.id, latest.time)
    :entered => evidence.entrances_are_as_logged(record, status.group.id, latest.time)
    :mixed(_) | :rejoined(_, _) => {
      relays.only_relays_are_followed(record, at)
      evidence.exposures_are_in_scenes(record, latest)
      spec route = Route {
        first_day: latest.time.day,
        chain: relays.relay_behind(record.exposures, at),
      }

      prove relays.is_relay(record.history, route.chain)
    }
    :caught(contact, _) => {
      rule_1_forward.only_chains_are_followed(room, board, at)
      evidence.contacts_are_as_logged(record, contact)

      // The chain is found by following each exposure back to its giver's.
      spec route = Route {
        first_day: rule_1_forward.first_day_behind(record.exposures, at),
        chain: rule_1_forward.chain_behind(record.exposures, at),
      }

      // That's the route which `is_restarted` asks for.
      prove chains.is_chain(record.history, room, route.first_day, route.chain)
    }
  }
}

// No group sits in a tank without a clock, which would leave it there for ever.
pub proof fn a_group_in_a_tank_has_a_clock(room: Room, board: Board, status: Status) {
  require board.is_of(room) and board.statuses.has(status) and status.standing is :observed(_)
  claim status.start is not none

  spec (history, id) = (board.record.history, status.group.id)
  prove every entry in history { entry.day <= board.today() }

  evidence.turns_place_groups(history, id, board.today() + 1)
  evidence.has_an_entrance(history, id, board.today() + 1)
  prove every time: Time {
    if time.day <= board.today() and facts.has_entered(history, time, id) {
      status.start is not none
    }
  } by {
    evidence.entrances_are_as_logged(board.record, id, time)
  }
}

// Groups that share water have clocks that run from the same day.
pub proof fn shared_water_has_one_clock(room: Room, board: Board, one: Status, other: Status) {
  require board.is_of(room) and board.statuses.has(one) and board.statuses.has(other)
  require facts.share_water(board.record.history, one.group.id, other.group.id)
  claim one.start == other.start

  clock_is_no_older(room, board, one.group.id, other.group.id)
  clock_is_no_older(room, board, other.group.id, one.group.id)
}

proof fn clock_is_no_older(room: Room, board: Board, id: GroupId, mate: GroupId) {
  require board.is_of(room) and facts.share_water(board.record.history, id, mate)

  spec record = board.record
  claim if record.latest_exposure(id) is some(day) {
    record.latest_exposure(mate) is some(other) and other >= day
  }

  if id == mate { return }
  given = record.exposures.first_where(
    it => it.host == :group(id) and it.time.day == record.latest_exposure(id)
  ) else return

  // To share water now is to share it as tomorrow begins.
  evidence.turns_give_water(record.history, id, record.today + 1)
  evidence.turns_give_water(record.history, mate, record.today + 1)
  evidence.exposures_are_in_scenes(record, given)
  relays.tankmate_keeps_up(record, given, id, mate, record.today + 1)
}
