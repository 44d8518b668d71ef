// The readings that "Why?" gives for a wardrobe's line. Nothing here can see the real plan.
import ./rules/findings { deduce }
import ./rules/sketch { Sketch }
import ./rules/tape { Reading }
import ./words

// Goes from the last reading to the first, and drops each one that the line can do without.
pub fn reasons_for(gap: Int, sketch: Sketch, readings: [Reading]) -> List<Reading> {
  claim line_from(result, gap, sketch) == line_from(readings, gap, sketch)
  claim every reading in result { readings.has(reading) }

  line = line_from(readings, gap, sketch)
  var kept: List<Reading> = readings
  for index in reverse 0..readings.size {
    rest = kept[..index] + kept[index + 1..]
    if line_from(rest, gap, sketch) == line { kept = rest }
  }

  kept
}

fn line_from(readings: [Reading], gap: Int, sketch: Sketch) -> Text {
  words.line(gap, sketch, deduce(sketch, readings))
}
