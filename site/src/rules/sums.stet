// The sums in the notebook: two ways of measuring one stretch of house, which ought to agree.
import ./lengths { wall_thickness }
import ./route { Leg, cheapest_route }
import ./sketch { Sketch }
import ./tape { Reading }

// Readings laid end to end, and the gaps that they skip.
pub data Way { readings: List<Reading> = [], gaps: List<Int> = [] }

// `closed_by` is the position of the reading that completed the sum.
pub data Sum { key closed_by: Int, longer: Way, shorter: Way }

type Piece = reading(Reading) | gap(Int)

// A sum is more telling if it skips fewer gaps, even if it then has more readings to add.
const gap_cost = 10

pub fn find_sums(sketch: Sketch, readings: [Reading]) -> List<Sum> {
  var legs = List<Leg<Piece>>(), sums = List<Sum>()
  for index, gap in sketch.gaps {
    legs.push(Leg { span: gap.depth(), cost: gap_cost, source: Piece.gap(index) })
  }

  for index, reading in readings {
    if compare(reading, legs) is some((longer, shorter)) {
      sums.push(Sum { closed_by: index, longer, shorter })
    }

    legs.push(Leg { span: reading.run.span, cost: 1, source: Piece.reading(reading) })
  }

  sums
}

// Finds another way between the reading's two walls, and returns both ways, the longer first.
fn compare(reading: Reading, legs: [Leg<Piece>]) -> (Way, Way)? {
  var this = Way { readings: [reading] }, other = Way {}
  for step in try cheapest_route(legs, reading.run.span) {
    // Subtracting a span from one side is the same as adding it to the other.
    edit way = if step.is_forward { other } else { this }
    match step.source {
      :reading(earlier) => way.readings.push(earlier)
      :gap(gap) => way.gaps.push(gap)
    }
  }

  if this.total() >= other.total() { (this, other) } else { (other, this) }
}

pub fn Way.wall_count(self) -> Int { @readings.size - 1 }

pub fn Way.total(self) -> Int {
  @readings.sum(reading => reading.feet) + @wall_count() * wall_thickness
}

// How much more the shorter way's gaps take than the longer way's.
pub fn Sum.missing(self) -> Int { @longer.total() - @shorter.total() }
