// What's left of the readings when doubtful markers are set aside. The table itself is never
// changed, so that its readings can still be shown, and a marker can be taken back.
//
// `is_aside` has an item for each of a chromosome's markers, here and elsewhere.
import ./cross { Reading }

// Returns a seedling's readings as they'd be if the markers that are aside had empty cells.
pub fn readings_in_use(recorded: [Reading], is_aside: [Bool]) -> List<Reading> {
  require is_aside.size == recorded.size

  // Nothing is left of a reading that's aside, and every other is as it was recorded.
  claim result.size == recorded.size and every marker, reading in result {
    if is_aside[marker] { reading is none } else { reading == recorded[marker] }
  }

  claim if not is_aside.has(true) { result == recorded }

  List.filled_by(recorded.size, marker => if is_aside[marker] { none } else { recorded[marker] })
}
