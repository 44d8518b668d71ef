// Stretches the family's sketch to fit what's been found. Nothing here can see the real plan.
import ./bounds { Bounds }
import ./lengths { Positions, Span }
import ./settle { Wish, settle }
import ./sketch { Neighbors, Sightline, Sketch }

// A gap opens only as far as the bounds force it to. Then each room keeps as much of the family's
// proportions as it can.
pub fn fit(sketch: Sketch, bounds: Bounds) -> Positions {
  claim bounds.admits(result)

  closed = sketch.gaps.map(gap => Wish { span: gap.depth(), length: 0 })
  widths = sketch.rooms.map(room => as_drawn(room.walls.across, sketch))
  depths = sketch.rooms.map(room => as_drawn(room.walls.down, sketch))
  arrange(sketch, settle(settle(bounds, closed), widths + depths))
}

// Once the rooms have their sizes, this places what can still slide: wings, and then doorways.
pub fn arrange(sketch: Sketch, sized: Bounds) -> Positions {
  claim sized.admits(result)

  placed = settle(sized, sketch.neighbors.map(pair => as_drawn(offset(pair, sketch), sketch)))
  settle(placed, sketch.sightlines.map(line => centered(line, sketch, placed))).example()
}

fn as_drawn(span: Span, sketch: Sketch) -> Wish { Wish { span, length: span.length(sketch.guess) } }

fn offset(pair: Neighbors, sketch: Sketch) -> Span {
  Span {
    from: sketch.rooms[pair.first].walls.along(pair.axis.other()).from,
    to: sketch.rooms[pair.second].walls.along(pair.axis.other()).from,
  }
}

fn centered(line: Sightline, sketch: Sketch, placed: Bounds) -> Wish {
  span = Span {
    from: sketch.rooms[line.rooms[0]].walls.along(line.axis.other()).from,
    to: line.mark,
  }

  Wish { span, length: (placed.least(span) + placed.most(span)) / 2 }
}
