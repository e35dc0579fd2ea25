// Rule 3: correcting a mistaken contact gives the same board as if it had never been entered.
import ../board { Board }
import ../logbook { Day }
import ../room { Room }

// Striking out a line gives the same board as if it had never been entered, whatever was written
// before it or since.
pub proof fn a_struck_line_leaves_no_trace(
  corrected: Room,
  never_entered: Room,
  position: Size,
  today: Day,
) {
  require position < corrected.lines.size and corrected.lines[position].is_struck
  require never_entered.lines == corrected.lines[..position] + corrected.lines[position + 1..]
  require never_entered.groups == corrected.groups
  require never_entered.suspect_days == corrected.suspect_days
  claim if Board(corrected, today) returns shown {
    if Board(never_entered, today) returns expected { identical(shown, expected) }
  }

  prove corrected.entries() == never_entered.entries()
}
