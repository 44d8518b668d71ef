// Chooses one house out of all those that some bounds allow.
import ./bounds { Bounds }
import ./lengths { Limit, Span }

// A length that would be nice, if the bounds allow it.
pub data Wish { span: Span, length: Int }

const tolerances = [24, 16, 12, 9, 7, 5, 4, 3, 2, 1, 0]

// Fixes the length of each span, as near its wish as the bounds allow. All the wishes close in
// together, so that a stretch is shared out and doesn't all land on the last of them.
pub fn settle(bounds: Bounds, wishes: [Wish]) -> Bounds {
  claim result.is_within(bounds)

  bounds.narrowed(tolerances.flat_map(feet => wishes.map(wish => wish.give_or_take(feet))))
}

fn Wish.give_or_take(self, feet: Int) -> Limit {
  Limit { span: @span, least: @length - feet, most: @length + feet }
}
