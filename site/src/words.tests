import ./rules/lodge { lodge, lodge_run }
import ./rules/tape { Reading }

fn way(feet: Int, gaps: [Int]) -> Way {
  Way { readings: [Reading { run: lodge_run("Hall to Kitchen"), feet }], gaps }
}

fn said(longer: Way, shorter: Way) -> Text {
  sum = Sum { closed_by: 0, longer, shorter }
  "{headline(sum)} {explanation(sum, lodge())}"
}

test "a sum that adds up clears its wardrobe, whichever side that's on" {
  expect said(way(20, []), way(20, [0])) == "It adds up. Nothing is behind the Library wardrobe."
  expect said(way(20, [2]), way(20, [])) == "It adds up. Nothing is behind the Hall wardrobe."
}

test "a sum with gaps on both sides only compares them" {
  expect said(way(20, [2]), way(20, [0]))
    == "It adds up. There’s just as much behind the Library wardrobe as behind the Hall wardrobe."
  expect said(way(27, [2]), way(20, [0]))
    == "7 ft is missing. There’s that much more behind the Library wardrobe than behind the Hall wardrobe."
}
