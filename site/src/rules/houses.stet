// The eight houses, and how a game is dealt in one.
import random
import ./builder { build }
import ./draft { Draft }
import ./game { Game }
import ./maps
import ./surveyor { survey }

// Each first deal is one that the most obvious sum doesn't settle.
pub table House | title: Str        | allowance: Size | first_deal: u32 {
  cottage       | "Wren Cottage"    | 5               | 1
  farm          | "Tallow Farm"     | 6               | 2
  inn           | "The Mermaid Inn" | 6               | 6
  rectory       | "The Old Rectory" | 7               | 1
  villa         | "Gull House"      | 8               | 2
  grange        | "Abbot’s Grange"  | 9               | 1
  hall          | "Ravensmoor Hall" | 10              | 4
  manor         | "Great Wyvern"    | 10              | 3
}

pub table draft_of(house: House) -> Draft {
  :cottage => maps.cottage
  :farm    => maps.farm
  :inn     => maps.inn
  :rectory => maps.rectory
  :villa   => maps.villa
  :grange  => maps.grange
  :hall    => maps.hall
  :manor   => maps.manor
}

const most_tries = 200

pub fn House.next(self) -> House? { House.all.get(Int(self) + 1) }

// A new game, in which the tape is enough to find the room without guessing.
pub fn House.deal(self, seed: Int) -> Game {
  claim result.sketch() == draft_of(self).sketch() and result.allowance == @allowance
  claim result.readings.is_empty() and result.moved is none

  // Following the hints leaves no doubt. This holds because any other plan is thrown away.
  claim not survey(result).leaves_doubt()

  sketch = draft_of(self).sketch()
  var rng = random.stream(seed, Int(self))

  // The wardrobe is chosen just once, so that those that are hard to test are no less likely.
  secret = rng.choice(sketch.wardrobes()) else panic("a house has wardrobes")
  for _ in 0..most_tries {
    dealt = Game(build(sketch, secret, edit rng), @allowance)
    if survey(dealt).findings().is_certain() { return dealt }
  }

  panic("the tape is too short for this house")
}
