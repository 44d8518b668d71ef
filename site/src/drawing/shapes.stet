// Plain geometry, in the units of the SVG.
import ../rules/sketch { Axis, Side }

pub data Point { x: F64, y: F64 }
pub data Band { start: F64, end: F64 }
pub data Area { across: Band, down: Band }

pub fn around(middle: F64, size: F64) -> Band {
  Band { start: middle - size / 2.0, end: middle + size / 2.0 }
}

pub fn Band.size(self) -> F64 { @end - @start }

pub fn Band.part_way(self, share: F64) -> F64 { @start + @size() * share }

pub fn Band.middle(self) -> F64 { @part_way(0.5) }

pub fn Band.grown(self, margin: F64) -> Band { around(@middle(), max(@size() + 2.0 * margin, 0.0)) }

pub fn Band.joined(self, other: Band) -> Band {
  Band { start: min(@start, other.start), end: max(@end, other.end) }
}

pub fn Band.overlaps(self, other: Band) -> Bool { @start < other.end and other.start < @end }

pub fn Point.along(self, axis: Axis) -> F64 {
  if axis == :across { @x } else { @y }
}

pub fn point_on(axis: Axis, along: F64, beside: F64) -> Point {
  if axis == :across { Point { x: along, y: beside } } else { Point { x: beside, y: along } }
}

pub fn area_on(axis: Axis, along: Band, beside: Band) -> Area {
  if axis == :across {
    Area { across: along, down: beside }
  } else {
    Area { across: beside, down: along }
  }
}

pub fn Area.along(self, axis: Axis) -> Band {
  if axis == :across { @across } else { @down }
}

pub fn Area.middle(self) -> Point { Point { x: @across.middle(), y: @down.middle() } }

pub fn Area.grown(self, margin: F64) -> Area {
  Area { across: @across.grown(margin), down: @down.grown(margin) }
}

pub fn Area.joined(self, other: Area) -> Area {
  Area { across: @across.joined(other.across), down: @down.joined(other.down) }
}

pub fn Area.overlaps(self, other: Area) -> Bool {
  @across.overlaps(other.across) and @down.overlaps(other.down)
}

pub fn Area.middle_of(self, side: Side) -> Point {
  band = @along(side.axis)
  point_on(
    side.axis,
    if side.is_start { band.start } else { band.end },
    @along(side.axis.other()).middle(),
  )
}

// Four pencil strokes that bow a little and overshoot their corners. The same `hand` always gives
// the same strokes, so that they don't shiver as the sketch stretches.
pub fn Area.freehand(self, hand: Int) -> Text {
  var path = ""
  for side in Side.all {
    slip = F64(hand * 4 + Int(side)) * 2.4
    edge = if side.is_start { @along(side.axis).start } else { @along(side.axis).end }
    reach = @along(side.axis.other()).grown(3.0)
    from = point_on(side.axis, edge + slip.sin(), reach.start)
    bend = point_on(side.axis, edge + 2.2 * (slip * 3.0).cos(), reach.middle())
    to = point_on(side.axis, edge - slip.cos(), reach.end)
    path += "M{from.pair()} Q{bend.pair()} {to.pair()}"
  }

  path
}

pub fn Point.pair(self) -> Text { "{@x.to_fixed(1)} {@y.to_fixed(1)}" }
