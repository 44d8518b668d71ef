// A surveyor who knows only what the player knows. She gives the hints, and she tries each plan
// before it's played, to make sure that the tape is enough.
import ./findings { Findings }
import ./game { Game }
import ./route { Leg, cheapest_route }
import ./sketch { Sketch }
import ./tape { Run, all_runs }

// Measuring `run` is the first of `count` measurements that would test the wardrobe. The sum that
// they make has so many suspects in it, and so many nooks of unknown depth.
pub data Advice { run: Run, wardrobe: Int, count: Int, suspects_tested: Int, nooks: Int }

type Piece = known | unmeasured(Run) | nook | suspect

// Passing through another suspect is free, since the same sum then tests them both.
table cost_of(piece: Piece) -> Size {
  :suspect       => 0
  :known         => 1
  :nook          => 30
  :unmeasured(_) => 100
}

pub fn advise(sketch: Sketch, found: Findings) -> Advice? {
  if found.is_certain() { return none }
  legs = all_legs(sketch, found)
  options = found.suspects.filter_map(wardrobe => plan_test(sketch, legs, wardrobe))
  options.min_by(
    advice => (100 * advice.count / advice.suspects_tested, advice.count, advice.nooks)
  )
}

fn all_legs(sketch: Sketch, found: Findings) -> List<Leg<Piece>> {
  var legs = List<Leg<Piece>>()
  for run in all_runs(sketch) {
    source = if found.known_inside(run.span) is none { Piece.unmeasured(run) } else { Piece.known }
    legs.push(Leg { span: run.span, cost: cost_of(source), source })
  }

  for index, gap in sketch.gaps {
    is_known = found.known_inside(gap.depth()) is not none
    source: Piece = if is_known {
      :known
    } else if found.suspects.has(index) {
      :suspect
    } else {
      :nook
    }

    legs.push(Leg { span: gap.depth(), cost: cost_of(source), source })
  }

  legs
}

// Looks for a way round from the front of a wardrobe's gap to its back. If the cheapest has been
// measured already and settled nothing, she tries again with fewer unknowns in the sum.
fn plan_test(sketch: Sketch, legs: [Leg<Piece>], wardrobe: Int) -> Advice? {
  depth = sketch.gaps[wardrobe].depth()
  var usable = legs.filter(leg => leg.span != depth)
  if go_round(sketch, usable, wardrobe) is some(advice) { return advice }
  usable.retain(leg => leg.source != :suspect)
  if go_round(sketch, usable, wardrobe) is some(advice) { return advice }
  usable.retain(leg => leg.source != :nook)
  go_round(sketch, usable, wardrobe)
}

fn go_round(sketch: Sketch, legs: [Leg<Piece>], wardrobe: Int) -> Advice? {
  var runs = List<Run>(), suspects_tested = 1, nooks = 0
  for step in try cheapest_route(legs, sketch.gaps[wardrobe].depth()) {
    if step.source is :unmeasured(run) { runs.push(run) }
    if step.source is :suspect { suspects_tested += 1 }
    if step.source is :nook { nooks += 1 }
  }

  Advice { run: try runs.first(), wardrobe, count: runs.size, suspects_tested, nooks }
}

// Follows her own advice for as long as the tape lasts.
pub fn survey(take played: Game) -> Game {
  // She has the same house and the same tape as the player, and doesn't look behind a wardrobe.
  claim result.is_same_deal(old played) and result.moved == (old played).moved

  while advise(played.sketch(), played.findings()) is some(advice) {
    if not played.measure(advice.run) { break }
  }

  played
}
