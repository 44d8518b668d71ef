// Lengths in a house, in whole feet.

pub const wall_thickness = 1
pub const mark_count = 64

// No house is wider than this, so it stands in for "no limit".
pub const far = 500

// A mark names the middle of a wall, or of a row of doorways, without saying where that is.
pub type Mark = Int where 0 <= it < mark_count

// How far east or south each mark is. The real plan is one of these, and so is each drawing of it.
pub type Positions = List<Int> where it.size == mark_count

// The stretch between two marks, from west to east or from north to south.
pub data Span { from: Mark, to: Mark }

// The distance from the middle of one wall to the middle of the other.
pub fn Span.length(self, at: Positions) -> Int { at[@to] - at[@from] }

// What a tape reads between the faces of the two walls. Any wall between them is included.
pub fn Span.inside(self, at: Positions) -> Int { @length(at) - wall_thickness }

// Something that's known about a span's length.
pub data Limit { span: Span, least: Int = -far, most: Int = far }

pub fn exactly(span: Span, length: Int) -> Limit { Limit { span, least: length, most: length } }

pub spec fn Limit.holds(self, at: Positions) -> Bool {
  @least <= at[@span.to] - at[@span.from] <= @most
}

pub spec fn obeys(at: Positions, limits: [Limit]) -> Bool {
  every limit in limits { limit.holds(at) }
}

pub spec fn is_house_sized(at: Positions) -> Bool {
  every a: Mark {
    every b: Mark { at[b] - at[a] <= far }
  }
}
