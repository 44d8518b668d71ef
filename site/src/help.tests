import test_tabs { BrowserTab, css, open_tab, wait }
import ./pencil { Jottings, Rules }
import ./rules/game { Game }
import ./rules/game_log { GameLog }
import ./rules/houses { House }
import ./rules/random_play { random_runs }
import ./rules/tape { all_runs }
import ./steps { lengths, open_saved }

with test_tabs

fn read_help(tab: BrowserTab) -> Text {
  tab.click("How to play")
  tab.texts(css("dialog.help"))[0]
}

test "the help gives what clears the farm's Dairy wardrobe, once the Hall is measured" {
  tab = open_saved(:farm, GameLog { deal: 2, runs: ["Hall, west to east"] })
  expect lengths(tab) == ["20 ft"]
  expect tab.texts(css(".is-cleared span")) == ["Dairy", "up to 5 ft, no room"]

  // The Hall takes 21 ft. The Kitchen takes 9 of those and the Dairy's doorway 6, which leaves 6.
  help = read_help(tab)
  expect help.contains("A doorway’s middle is at least 3 ft from the wall on each hand")
  expect help.contains("from the middle of one wall to the middle of another")
  expect help.contains("add 1 ft to a reading")
  expect help.contains("A room takes at least 9 ft each way")
  expect help.contains("with space for less than 9 ft hides at most 5")
}

test "the help gives what clears the rectory's Kitchen wardrobe, once the Nursery is measured" {
  tab = open_saved(:rectory, GameLog { deal: 1, runs: ["Nursery, north to south"] })
  expect lengths(tab) == ["12 ft"]
  expect tab.texts(css(".is-cleared span"))[..2] == ["Kitchen", "up to 5 ft, no room"]

  // The Nursery takes 13 ft. The Kitchen and the Pantry each share 3 of those, which leaves 7.
  help = read_help(tab)
  expect help.contains("share at least 3 ft of wall, even if a void opens between them")
  expect help.contains("A void is no part of its room")
}

test "the rules follow the four steps, and say what the sketch can't be trusted for" {
  tab = open_tab("/")
  help = read_help(tab)
  expect tab.count(css(".help ol li")) == 4 and not help.contains("guesswork")
  expect tab.texts(css(".help ol + h3")) == ["The rules that the notebook uses"]
  expect help.contains("The real plan may also join two rooms that the sketch keeps apart.")
}

test "on a small phone, the help opens at its top and scrolls only downward" {
  set_time_limit(120s)
  tab = open_tab("/")
  tab.resize(360, 640)

  // It's opened again after it has been read to the end.
  for _ in 0..2 {
    tab.click("How to play")
    wait(1s)
    (help, heading) = (tab.bounding_box(css(".help")), tab.bounding_box(css(".help h2")))
    expect 0.0 <= help.x and help.x + help.width <= 360.0
    expect 0.0 <= help.y <= heading.y and help.y + help.height <= 640.0
    expect not tab.overflows_horizontally(css(".help"))
    expect not tab.bounding_box("Back to the house").overlaps(help)
    tab.scroll_by(css(".help"), 0.0, 5000.0)
    wait(1s)
    last = tab.bounding_box("Back to the house")
    expect last.y + last.height <= help.y + help.height
    tab.click("Back to the house")
  }
}

fn expect_same_findings(played: Game, jottings: Jottings, rules: Rules) {
  (sketch, found) = (played.sketch(), played.findings())
  var suspects = List<Int>(), cases = List<Jottings>()
  for wardrobe in sketch.wardrobes() {
    possible = jottings.cases(sketch.gaps, sketch.gaps[wardrobe], rules)
    if not possible.is_empty() { suspects.push(wardrobe) }
    cases += possible
  }

  expect found.suspects == suspects
  for span in sketch.gaps.map(gap => gap.depth()) + all_runs(sketch).map(run => run.span) {
    expect cases.map(case => case.range(span).0).min() == found.bounds.least(span)
    expect cases.map(case => case.range(span).1).max() == found.bounds.most(span)
  }
}

test "a player with a pencil and the help gets the notebook's suspects and ranges" {
  set_time_limit(300s)
  house = each(House.all)
  rules = Rules(read_help(open_tab("/")))
  for deal in 0..2 {
    var played = house.deal(deal)
    var jottings = Jottings(rules, played.sketch(), played.drawing())
    for run in random_runs(played, house.allowance, deal) {
      expect played.measure(run)
      jottings.note(played.readings[played.readings.size - 1], rules)
      expect_same_findings(played, jottings, rules)
    }
  }
}

test "the help mentions Why? and unaided proofs" {
  help = read_help(open_tab("/"))
  expect help.contains("Press “Why?”") and help.contains("a proof with no hints is unaided")
}

test "the help mentions links" {
  expect read_help(open_tab("/")).contains("“Copy link” lets a friend try the very same plan.")
}
