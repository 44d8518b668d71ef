// Stretches the family's sketch to fit what's been found. Nothing here can see the real plan.
import ./bounds { Bounds }
import ./lengths { Limit, Positions, Span }
import ./settle { Wish, settle }
import ./sketch { Gap, Neighbors, Sightline, Sketch, nook_takes_least }
import ./slivers { has_no_sliver }

// A gap opens only as far as the bounds force it to. Then each room keeps as much of the family's
// proportions as it can.
pub fn fit(sketch: Sketch, bounds: Bounds) -> Positions {
  claim bounds.admits(result) and has_no_sliver(result, sketch.gaps)

  opened = open_gaps(bounds, sketch.gaps) else panic("the real plan is within the bounds")
  widths = sketch.rooms.map(room => as_drawn(room.walls.across, sketch))
  depths = sketch.rooms.map(room => as_drawn(room.walls.down, sketch))
  arrange(sketch, settle(opened, widths + depths))
}

// Shares the missing feet out among the gaps. One whose share would be a sliver is shut if the
// others can take its feet, and is otherwise made a nook.
fn open_gaps(bounds: Bounds, gaps: [Gap]) -> Bounds? {
  claim every at: Positions {
    if bounds.admits(at) and has_no_sliver(at, gaps) { result is not none }
  }

  claim every at: Positions {
    if result is some(opened) and opened.admits(at) {
      bounds.admits(at) and has_no_sliver(at, gaps)
    }
  }

  shared = settle(bounds, gaps.map(gap => Wish { span: gap.depth(), length: 0 }))
  sliver = gaps.first_where(gap => allows_sliver(shared, gap.depth())) else return shared
  shut = bounds.keeping([Limit { span: sliver.depth(), most: 0 }])
  if shut is some(rest) and open_gaps(rest, gaps) is some(opened) { return opened }
  open_gaps(try bounds.keeping([Limit { span: sliver.depth(), least: nook_takes_least }]), gaps)
}

fn allows_sliver(bounds: Bounds, depth: Span) -> Bool {
  bounds.most(depth) > 0 and bounds.least(depth) < nook_takes_least
}

// Once the rooms have their sizes, this places what can still slide: wings, and then doorways.
pub fn arrange(sketch: Sketch, sized: Bounds) -> Positions {
  claim sized.admits(result)

  placed = settle(sized, sketch.neighbors.map(pair => as_drawn(offset(pair, sketch), sketch)))
  settle(placed, sketch.sightlines.map(line => centered(line, sketch, placed))).example()
}

fn as_drawn(span: Span, sketch: Sketch) -> Wish { Wish { span, length: span.length(sketch.guess) } }

fn offset(pair: Neighbors, sketch: Sketch) -> Span {
  Span {
    from: sketch.rooms[pair.first].walls.along(pair.axis.other()).from,
    to: sketch.rooms[pair.second].walls.along(pair.axis.other()).from,
  }
}

fn centered(line: Sightline, sketch: Sketch, placed: Bounds) -> Wish {
  span = Span {
    from: sketch.rooms[line.rooms[0]].walls.along(line.axis.other()).from,
    to: line.mark,
  }

  Wish { span, length: (placed.least(span) + placed.most(span)) / 2 }
}
