// One game in one house. The real plan is private to this file until a wardrobe has been moved.
import ./findings { Findings, are_in_order, deduce, honors, is_possible }
import ./fit { fit }
import ./lengths { Positions }
import ./plan { Plan }
import ./sketch { Front, Sketch }
import ./slivers { has_no_sliver }
import ./tape { Reading, Run, all_runs }

pub type Outcome = proved | lucky | missed

pub type Game {
  plan: Plan,
  pub readonly allowance: Size,
  pub readonly readings: List<Reading>,
  pub readonly moved: Int?,
}
  // The tape is limited.
  claim @readings.size <= @allowance
  // Every length is taken from the one real plan.
  claim every reading in @readings { reading.feet == reading.run.span.inside(@plan.at) }
  // The tape has only lain along a wall or through doorways, and only a wardrobe can be moved.
  claim every reading in @readings {
    reading.run.is_clear(@plan.sketch) and reading.run.ends_at_its_walls(@plan.sketch)
  }
  claim every reading in @readings { all_runs(@plan.sketch).has(reading.run) }
  claim if @moved is some(gap) { @plan.sketch.gaps.get(gap)?.front == Front.wardrobe }

pub fn Game.new(plan: Plan, allowance: Size) -> Game {
  claim identical(result.plan, plan) and result.allowance == allowance
  claim result.readings.is_empty() and result.moved is none

  Game { plan, allowance, readings: [], moved: none }
}

pub spec fn Game.is_same_deal(self, other: Game) -> Bool {
  identical(@plan, other.plan) and @allowance == other.allowance
}

pub fn Game.sketch(self) -> read Sketch { @plan.sketch }

pub fn Game.measurements_left(self) -> Int { @allowance - @readings.size }

pub fn Game.can_measure(self) -> Bool { @moved is none and @measurements_left() > 0 }

// Returns false if the tape can't be laid there, or can't be used any more.
pub fn Game.measure(edit self, run: Run) -> Bool {
  spec has_tape = old @readings.size < (old @allowance)
  claim result == (has_tape and @moved is none and all_runs(@plan.sketch).has(run))
  claim identical(self, Game { ..old self, readings: @readings })
  claim if result {
    @readings == old @readings + [Reading { run, feet: run.span.inside(@plan.at) }]
  }

  claim if not result { identical(self, old self) }

  if not @can_measure() or not all_runs(@plan.sketch).has(run) { return false }
  @readings.push(Reading { run, feet: run.span.inside(@plan.at) })
  true
}

// Returns false if there's no wardrobe there, or one has been moved already.
pub fn Game.move_wardrobe(edit self, gap: Int) -> Bool {
  claim result == (old @moved is none and @plan.sketch.wardrobes().has(gap))
  claim identical(self, if result { Game { ..old self, moved: gap } } else { old self })

  if @moved is not none or not @plan.sketch.wardrobes().has(gap) { return false }
  @moved = gap
  true
}

pub fn Game.revealed(self) -> Plan? {
  claim result == if @moved is none { none } else { some(@plan) }

  if @moved is none { none } else { @plan }
}

// Whether a house with its room behind another wardrobe could have given the same readings.
pub spec fn Game.leaves_doubt(self) -> Bool {
  any at: Positions {
    any secret: Int {
      secret != @plan.secret and is_possible(at, secret, @plan.sketch, @readings)
    }
  }
}

pub fn Game.findings(self) -> Findings {
  // The page never rules out the real room, or any real length.
  claim result.suspects.has(@plan.secret) and result.bounds.admits(@plan.at)

  // It rules out just what the readings do, no more and no less.
  claim result.is_sound(@plan.sketch, @readings) and result.is_complete(@plan.sketch, @readings)
  claim are_in_order(result.suspects)

  // It's certain just when the readings leave the room nowhere else to be.
  claim result.is_certain() == not @leaves_doubt()

  found = deduce(@plan.sketch, @readings)
  prove if found.suspects.size > 1 { found.suspects[0] != found.suspects[1] }
  found
}

pub fn Game.outcome(self) -> Outcome? {
  // Whoever moves the only suspect that's left finds the room.
  claim if @moved is some(gap) and @findings().suspects == [gap] { result == Outcome.proved }
  claim (result == Outcome.missed) == (@moved is some(gap) and gap != @plan.secret)

  // A right guess is never called a proof, nor a proof a guess.
  claim (result == Outcome.proved) == (@moved == @plan.secret and not @leaves_doubt())
  claim (result == Outcome.lucky) == (@moved == @plan.secret and @leaves_doubt())

  gap = try @moved
  found = @findings()
  if gap != @plan.secret { return Outcome.missed }
  if found.is_certain() { Outcome.proved } else { Outcome.lucky }
}

// Where to draw each wall.
pub fn Game.drawing(self) -> Positions {
  // The sketch always honors the measurements taken.
  claim honors(result, @readings)

  // However it stretches, rooms still adjoin and doorways still line up.
  claim @plan.sketch.fits(result)

  // No missing feet vanish into a thick wall, or into a void that's too shallow to be one.
  claim has_no_sliver(result, @plan.sketch.gaps)

  fit(@plan.sketch, @findings().bounds)
}

// The sketch never borrows from what's unknown: two houses that have measured the same so far are
// drawn the same, however much their real plans differ.
pub proof fn never_borrows(one: Game, other: Game) {
  require identical(one.plan.sketch, other.plan.sketch) and identical(one.readings, other.readings)
  claim one.drawing() == other.drawing() and one.findings() == other.findings()
}
