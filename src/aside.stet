// What's left of the readings when doubtful markers are set aside. The table itself is never
// changed, so that its readings can still be shown, and a marker can be taken back.
//
// `is_aside` has an item for each of a chromosome's markers, here and elsewhere.
import ./cross { Reading }

// Returns a seedling's readings as they'd be if the markers that are aside had empty cells.
pub fn readings_in_use(recorded: [Reading], is_aside: [Bool]) -> List<Reading> {
  require is_aside.size == recorded.size

  List.filled_by(recorded.size, marker => if is_aside[marker] { none } else { recorded[marker] })
}
