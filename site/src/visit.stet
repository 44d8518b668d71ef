// The game that's being played.
import ./drawing/layout { Layout }
import ./rules/houses { House }

pub var house = House.cottage
pub var game = House.cottage.deal(1)

pub live found = @game.findings()
pub live placed = Layout(@game.sketch(), @game.drawing())
