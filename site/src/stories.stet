// What the player finds on moving a wardrobe.
import ./rules/houses { House }
import ./rules/plan { Plan }
import ./rules/sketch { nook_takes_least }

pub type Behind = wall | shelves | flue | room

pub data Story { title: Text, text: Text }

pub fn behind(real: Plan, gap: Int) -> Behind {
  claim (result == :room) == (gap == real.secret)
  claim every index, hidden in real.sketch.gaps {
    if index == gap { (result == :wall) == (hidden.depth().length(real.at) == 0) }
  }

  if gap == real.secret { return :room }
  feet = real.sketch.gaps[gap].depth().length(real.at)
  if feet == 0 { return :wall }
  if feet == nook_takes_least { :shelves } else { :flue }
}

pub fn story(house: House, found: Behind) -> Story {
  match found {
    :wall => Story {
      title: "Only a wall",
      text: "The wallpaper is brighter here, where the sun never reached. You knock anyway.",
    }
    :shelves => Story {
      title: "A forgotten cupboard",
      text: "Two jars of damson jam, dated 1911. Nobody could call it a room.",
    }
    :flue => Story {
      title: "A bricked-up chimney",
      text: "A little soot settles on your shoes. Somewhere above, a jackdaw laughs.",
    }
    :room => secret_of(house)
  }
}

pub fn secret_of(house: House) -> Story {
  match house {
    :cottage => Story {
      title: "The birthday present",
      text: "Somebody hid it here for a child who was turning six, and hid it much too well. It’s still rocking, very slightly.",
    }
    :farm => Story {
      title: "Great-aunt Ada’s still",
      text: "She led the Temperance League for thirty years. The family always did wonder where the apples went.",
    }
    :inn => Story {
      title: "The smugglers’ store",
      text: "The excise men searched the Mermaid eleven times. Not one of them thought to bring a tape.",
    }
    :rectory => Story {
      title: "The rector’s observatory",
      text: "So this is why he yawned through his own sermons. His notebook has a comet in it that nobody else ever saw.",
    }
    :villa => Story {
      title: "The captain’s last boat",
      text: "He promised his wife that he was done with the sea, and built it here, plank by plank. Then he measured the door.",
    }
    :grange => Story {
      title: "The scriptorium",
      text: "When the king’s men came, the monks walled up the book that they hadn’t finished. It stops in the middle of a word.",
    }
    :hall => Story {
      title: "The ghost of Ravensmoor",
      text: "For a century, guests have heard music in the walls on windy nights. There’s a cracked pane, and a harp in the draft.",
    }
    :manor => Story {
      title: "The dollhouse",
      text: "It’s Great Wyvern itself, perfect to the inch. You move a tiny wardrobe, and behind it is a room with a dollhouse in it.",
    }
  }
}
