// A small house that the tests of the rules share.
import ./draft { Draft, bare, fitted }
import ./sketch { Sketch }

pub fn lodge() -> Sketch {
  Draft {
    map: """
      LLSSKK
      LLSSKK
      HHHHKK
      HHHHKK
      """,
    legend: [
      fitted('L', "Library", :wardrobe, :west),
      fitted('S', "Study", :chimney, :east),
      fitted('H', "Hall", :wardrobe, :south),
      bare('K', "Kitchen"),
    ],
    doorways: "LS LH HK",
  }.sketch()
}
