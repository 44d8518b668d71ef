// The game that's being played.
import ./drawing/layout { Layout }
import ./rules/houses { House }
import ./rules/tape { Run }

pub var house = House.cottage
pub var game = House.cottage.deal(1)

pub live found = @game.findings()
pub live placed = Layout(@game.sketch(), @game.drawing())

// A length that's known already isn't worth any tape, so it's left alone.
pub fn measure(run: Run) {
  if @found.known_inside(run.span) is none { _ = @game.measure(run) }
}
