// Measures the SVG of every house with a ruler, and compares that with the real plan.
import test_tabs { BrowserTab, css }
import ./rules/deals { real_plan }
import ./rules/findings { Findings }
import ./rules/game { Game }
import ./rules/game_log { GameLog }
import ./rules/houses { House }
import ./rules/plan { Plan }
import ./rules/random_play { measured_at_random }
import ./rules/sketch { Axis, Gap, Walls }
import ./rules/sums { find_sums }
import ./rules/surveyor { survey }
import ./steps { lengths, open_saved }

with test_tabs

// These are in the SVG's own units, of which there are ten to a foot.
data Stretch { start: Int, end: Int }
data Rect { across: Stretch, down: Stretch }

fn Stretch.feet(self) -> Int {
  expect (@end - @start) % 10 == 0
  (@end - @start) / 10
}

fn Stretch.has(self, other: Stretch) -> Bool { @start <= other.start and other.end <= @end }

fn Rect.along(self, axis: Axis) -> Stretch {
  if axis == :across { @across } else { @down }
}

fn numbers_in(text: Str) -> List<Int> {
  var spaced = ""
  for c in text.chars {
    spaced.push_char(if c is '0'..='9' { c } else { ' ' })
  }

  spaced.words().list().filter_map(word => word.to_int())
}

// The numbers in an attribute or a path, to the nearest unit.
fn coordinates(tab: BrowserTab, selector: Str, name: Str) -> List<Int> {
  text = tab.attribute(css(selector), name) else panic("it has no such attribute")
  text.replace("M", "").replace("L", "").words().list().map(word => {
    units = word.to_float() else panic("that isn't a number")
    units.round().to_int() else panic("that isn't finite")
  })
}

fn rect(tab: BrowserTab, selector: Str) -> Rect {
  read = ["x", "y", "width", "height"].map(name => coordinates(tab, selector, name)[0])
  Rect {
    across: Stretch { start: read[0], end: read[0] + read[2] },
    down: Stretch { start: read[1], end: read[1] + read[3] },
  }
}

// One of a row of siblings that have this class.
fn nth(class: Str, index: Int) -> Text {
  ".sketch > :not({class})" + " + {class}".repeat(index + 1)
}

fn floors_of(tab: BrowserTab, real: Plan) -> List<Rect> {
  real.sketch.rooms.map(room => rect(tab, ".floor[data-room='{room.name}']"))
}

fn expect_tapes(tab: BrowserTab, played: Game, real: Plan, floors: [Rect]) {
  runs = played.readings.map(reading => reading.run)

  // A tape crosses each of its rooms, and 1 ft of wall between each and the next.
  real_feet = runs.map(run => {
    run.rooms.sum(room => real.sketch.rooms[room].walls.along(run.axis).length(real.at)) - 1
  })

  expect tab.texts(css(".sketch .reading")) == real_feet.map(feet => "{feet}")
  expect lengths(tab) == real_feet.map(feet => "{feet} ft")
  expect tab.count(css(".gauge .spent")) == runs.size
  for index, run in runs {
    ends = coordinates(tab, "{nth(".tape", index)} .tape-face", "d")
    tape = Rect {
      across: Stretch { start: ends[0], end: ends[2] },
      down: Stretch { start: ends[1], end: ends[3] },
    }

    (length, side) = (tape.along(run.axis), tape.along(run.axis.other()))
    expect length.feet() == real_feet[index] and side.feet() == 0
    expect length.start == floors[run.first_room()].along(run.axis).start
    expect length.end == floors[run.last_room()].along(run.axis).end
    for room in run.rooms {
      breadth = floors[room].along(run.axis.other())
      expect breadth.start < side.start < breadth.end
    }
  }
}

// Each doorway is 3 ft wide, cuts the one wall between its rooms, and is in line with its row.
fn expect_doorways(tab: BrowserTab, real: Plan, floors: [Rect]) {
  var count = 0
  for line in real.sketch.sightlines {
    row = rect(tab, nth(".doorway", count)).along(line.axis.other())
    for step in 1..line.rooms.size {
      door = rect(tab, nth(".doorway", count))
      (near, far) = (floors[line.rooms[step - 1]], floors[line.rooms[step]])
      wall = Stretch { start: near.along(line.axis).end, end: far.along(line.axis).start }
      expect wall.feet() == 1 and door.along(line.axis).has(wall)
      expect door.along(line.axis.other()) == row and row.feet() == 3
      expect near.along(line.axis.other()).has(row) and far.along(line.axis.other()).has(row)
      count += 1
    }
  }

  expect tab.count(css(".doorway")) == count
}

// A room is labeled with just the lengths that are known, and each is both real and as drawn.
fn expect_sizes(tab: BrowserTab, found: Findings, real: Plan, floors: [Rect]) {
  for index, room in real.sketch.rooms {
    var sides = List<Text>()
    for axis in Axis.all {
      (span, drawn) = (room.walls.along(axis), floors[index].along(axis).feet())
      is_known = found.bounds.least(span) == found.bounds.most(span)
      expect drawn >= 8 and (drawn == span.inside(real.at) or not is_known)
      sides.push(if is_known { "{drawn}" } else { "?" })
    }

    label = if sides == ["?", "?"] { "" } else { sides.join(" × ") }
    expect tab.texts(css(".room-size[data-room='{room.name}']")).join("") == label
  }
}

// The least and the most that a label such as "up to 5 ft" allows. Any more than 250 is no limit.
fn range_in(label: Str) -> (Int, Int) {
  if label.starts_with("unknown") { return (0, 250) }
  if label.starts_with("plain wall") { return (0, 0) }
  feet = numbers_in(label)
  if label.starts_with("up to") { return (0, feet[0]) }
  (feet[0], if label.contains("or more") { 250 } else { feet[feet.size - 1] })
}

fn range_of(gap: Gap, found: Findings) -> (Int, Int) {
  (found.bounds.least(gap.depth()), min(found.bounds.most(gap.depth()), 250))
}

// A void lies right behind its fixture's wall, and is drawn at a depth that its label allows.
fn expect_voids(tab: BrowserTab, found: Findings, real: Plan, floors: [Rect]) {
  for index, gap in real.sketch.gaps {
    (least, most) = range_of(gap, found)
    expect least <= gap.depth().length(real.at) <= most
    selector = ".void[data-gap='{real.sketch.gap_name(index)}']"
    if tab.count(css(selector)) == 0 {
      expect least == 0
      continue
    }

    (void, floor, axis) = (rect(tab, "{selector} rect"), floors[gap.room], gap.side.axis)
    (first, second) = if gap.side.is_start { (void, floor) } else { (floor, void) }
    expect second.along(axis).start - first.along(axis).end == 10
    expect void.along(axis.other()) == floor.along(axis.other())
    expect least <= void.along(axis).feet() + 1 <= most
    expect tab.texts(css("{selector} text")).map(label => range_in(label)) == [(least, most)]
  }
}

fn expect_verdicts(tab: BrowserTab, found: Findings, real: Plan) {
  wardrobes = real.sketch.wardrobes()
  expect tab.texts(css(".wardrobe-depth")).map(label => range_in(label))
    == wardrobes.map(gap => range_of(real.sketch.gaps[gap], found))
  expect tab.texts(css(".wardrobes li:not(.is-cleared) .wardrobe-room"))
    == found.suspects.map(gap => real.sketch.rooms[real.sketch.gaps[gap].room].name)
  expect tab.count(css(".wardrobes .is-certain")) == if found.suspects.size == 1 { 1 } else { 0 }
}

// Each bar's figures add up, and what a sum misses is really behind the things that it names.
fn expect_sums(tab: BrowserTab, played: Game, real: Plan) {
  (bars, sentences) = (tab.texts(css(".sums .bar-tape")), tab.texts(css(".sums .sum p")))
  expect sentences.size == find_sums(real.sketch, played.readings).size
  expect bars.size == 2 * sentences.size
  totals = bars.map(bar => {
    (terms, total) = bar.cut('=')
    feet = numbers_in(total else terms).sum()
    expect numbers_in(terms).sum() == feet
    feet
  })

  for index, sentence in sentences {
    missing = totals[2 * index] - totals[2 * index + 1]
    expect sentence.starts_with(
      if missing == 0 { "It adds up." } else { "{missing} ft is missing." }
    )
    (more, less) = sentence.replace(" as behind ", " than behind ").cut_text(" than behind ")
    expect feet_behind(more, real) - feet_behind(less else "", real) == missing
  }
}

fn feet_behind(sentence: Str, real: Plan) -> Int {
  var feet = 0
  for index, gap in real.sketch.gaps {
    is_named = sentence.contains("the {real.sketch.gap_name(index)}")
    if is_named { feet += gap.depth().length(real.at) }
  }

  feet
}

fn expect_page(tab: BrowserTab, played: Game, found: Findings, real: Plan) {
  floors = floors_of(tab, real)
  expect_tapes(tab, played, real, floors)
  expect_doorways(tab, real, floors)
  expect_sizes(tab, found, real, floors)
  expect_voids(tab, found, real, floors)
  expect_verdicts(tab, found, real)
  expect_sums(tab, played, real)
}

test "every house is drawn and labeled as it was measured" {
  set_time_limit(300s)
  house = each(House.all)
  (deal, follows_hints) = each((house.first_deal, true), (20, false), (21, false))
  dealt = house.deal(deal)
  played = if follows_hints {
    survey(dealt)
  } else {
    measured_at_random(dealt, house.allowance, deal)
  }

  tab = open_saved(house, GameLog { deal: u32(deal) }.recording(played))
  expect_page(tab, played, played.findings(), real_plan(dealt))
}

test "every house's real plan is drawn in full, with one void that's a room" {
  set_time_limit(300s)
  house = each(House.all)
  var played = survey(house.deal(house.first_deal))
  real = real_plan(played)
  expect played.move_wardrobe(real.secret)
  tab = open_saved(house, GameLog { deal: house.first_deal }.recording(played))
  expect_page(tab, played, real.in_full(), real)
  expect tab.texts(css(".room-name .room-size"))
    == real.sketch.rooms.map(room => size_of(room.walls, real))
  expect tab.texts(css(".secret-room .room-size"))
    == [size_of(real.sketch.gaps[real.secret].walls, real)]
  secret = rect(tab, ".secret-room rect")
  expect secret == rect(tab, ".void[data-gap='{real.sketch.gap_name(real.secret)}'] rect")
  expect secret.across.feet() >= 8 and secret.down.feet() >= 8
  expect tab.texts(css(".void text")).count(label => range_in(label).1 > 5) == 1
}

fn size_of(walls: Walls, real: Plan) -> Text {
  "{walls.across.inside(real.at)} × {walls.down.inside(real.at)}"
}

test "a reading at a doorway isn't covered by one from the wall beside it" {
  set_time_limit(120s)
  runs: List<Text> = [
    "Nursery, north to south",
    "Laundry to Pantry",
    "Library to Hall",
    "Dining Room to Hall",
    "Study, north to south",
    "Pantry, north to south",
    "Pantry, west to east",
  ]
  tab = open_saved(:rectory, GameLog { deal: 37, runs })
  boxes = tab.bounding_boxes(css(".sketch .reading rect"))
  (doorway, wall) = (boxes[1], boxes[5])
  expect (doorway.x - wall.x).abs() >= wall.width or (doorway.y - wall.y).abs() >= wall.height
}
