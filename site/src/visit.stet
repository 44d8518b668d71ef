// The game that's being played.
import ./drawing/layout { Layout }
import ./rules/houses { House }
import ./rules/tape { Run }

pub var house = House.cottage
pub var game = House.cottage.deal(1)

// Whether the player is looking behind the wardrobe.
pub var is_looking = false

// When they've had their look, the page shows the real plan in place of the sketch.
pub live real = if @is_looking { none } else { @game.revealed() }
pub live found = @real?.in_full() else @game.findings()
pub live placed = Layout(@game.sketch(), @real?.at else @game.drawing())

// A length that's known already isn't worth any tape, so it's left alone.
pub fn measure(run: Run) {
  if @found.known_inside(run.span) is none { _ = @game.measure(run) }
}

pub fn move_wardrobe(gap: Int) { @is_looking = @game.move_wardrobe(gap) }

pub fn stop_looking() { @is_looking = false }
