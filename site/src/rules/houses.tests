import ./deals { real_plan }
import ./lengths { Positions, Span }
import ./random_play { measured_at_random, random_runs }
import ./sketch { Sketch }
import ./sums { find_sums }
import ./surveyor { advise }
import ./tape { all_runs }

fn do_overlap(a: Span, b: Span, at: Positions) -> Bool {
  max(at[a.from], at[b.from]) < min(at[a.to], at[b.to])
}

fn expect_no_overlap(drawn: Sketch, at: Positions) {
  var spaces = drawn.rooms.map(room => room.walls) + drawn.gaps.map(gap => gap.walls)
  if drawn.courtyard is some(walls) { spaces.push(walls) }
  for index, a in spaces {
    for b in spaces[..index] {
      expect not (do_overlap(a.across, b.across, at) and do_overlap(a.down, b.down, at))
    }
  }
}

// How many square feet are shut in by the house, and yet are in no room, gap or courtyard.
fn stray_area(drawn: Sketch, at: Positions) -> Int {
  var spaces = drawn.rooms.map(room => room.walls) + drawn.gaps.map(gap => gap.walls)
  if drawn.courtyard is some(walls) { spaces.push(walls) }
  xs = spaces.flat_map(walls => [at[walls.across.from], at[walls.across.to]]).sorted()
  ys = spaces.flat_map(walls => [at[walls.down.from], at[walls.down.to]]).sorted()
  var unexplained = Set<(Int, Int)>()
  for x in xs[0] - 1..=xs[xs.size - 1] {
    for y in ys[0] - 1..=ys[ys.size - 1] {
      is_covered = spaces.any(
        it => at[it.across.from] <= x < at[it.across.to] and at[it.down.from] <= y < at[it.down.to]
      )
      if not is_covered { unexplained.add((x, y)) }
    }
  }

  var outdoors: List<(Int, Int)> = [(xs[0] - 1, ys[0] - 1)]
  while outdoors.pop() is some((x, y)) {
    if not unexplained.has((x, y)) { continue }
    _ = unexplained.swap_remove((x, y))
    outdoors += [(x - 1, y), (x + 1, y), (x, y - 1), (x, y + 1)]
  }

  unexplained.size
}

// A plan's claims count the voids in its list of gaps, and say nothing of one that's not listed.
test "a plan has no void but its gaps" {
  set_time_limit(120s)
  house = each(House.all)
  for seed in 0..10 {
    real = real_plan(house.deal(seed))
    expect stray_area(real.sketch, real.at) == 0
    if real.sketch.courtyard is not none {
      expect stray_area(Sketch { ..real.sketch, courtyard: none }, real.at) >= 9 * 9
    }
  }
}

test "every house can be dealt, with its room behind any of its wardrobes" {
  set_time_limit(120s)
  house = each(House.all)
  wardrobes = draft_of(house).sketch().wardrobes()
  var secrets = Set<Int>()
  for seed in 0..60 {
    dealt = house.deal(seed)
    expect dealt.findings().suspects == wardrobes
    secrets.add(survey(dealt).findings().suspects[0])
  }

  expect secrets.size == wardrobes.size
}

test "every doorway joins two neighbors, has nothing in its way, and no room is shut in" {
  drawn = draft_of(each(House.all)).sketch()
  for line in drawn.sightlines {
    for step in 1..line.rooms.size {
      (first, second) = (line.rooms[step - 1], line.rooms[step])
      expect drawn.neighbors.any(
        pair => (pair.axis, pair.first, pair.second) == (line.axis, first, second)
      )
      for gap in drawn.gaps {
        expect gap.side.axis != line.axis
          or gap.room != if gap.side.is_start { second } else { first }
      }
    }
  }

  var reached = Set.of([0])
  for _ in drawn.rooms {
    for line in drawn.sightlines {
      if not line.rooms.any(room => reached.has(room)) { continue }
      for room in line.rooms { reached.add(room) }
    }
  }

  expect reached.size == drawn.rooms.size
}

test "whatever is measured, no spaces overlap and each sum's gaps hold what it misses" (
  house: House,
  seed: u32,
) {
  set_time_limit(120s)
  var played = house.deal(seed)
  drawn = draft_of(house).sketch()
  for run in random_runs(played, house.allowance, seed) {
    expect played.measure(run)
    expect_no_overlap(drawn, played.drawing())
  }

  expect played.move_wardrobe(drawn.wardrobes()[0])
  real = played.revealed() else panic("a wardrobe was moved")
  expect_no_overlap(drawn, real.at)
  depths = drawn.gaps.map(gap => gap.depth().length(real.at))
  for sum in find_sums(drawn, played.readings) {
    expect sum.missing()
      == sum.shorter.gaps.sum(gap => depths[gap]) - sum.longer.gaps.sum(gap => depths[gap])
  }
}

test "after any readings that leave doubt, there's a hint, and its length isn't known yet" (
  house: House,
  seed: u32,
  used: u8,
) {
  set_time_limit(120s)
  var played = measured_at_random(house.deal(seed), Int(used) % house.allowance, seed)
  drawn = draft_of(house).sketch()
  found = played.findings()
  advice = advise(drawn, found)
  expect (advice is none) == found.is_certain()
  if advice is some(hint) {
    expect found.suspects.has(hint.wardrobe) and found.known_inside(hint.run.span) is none
    expect played.measure(hint.run)
  }
}

// With these odds, a deal won't run out of tries.
test "wherever the room is, the tape is enough in at least a fifth of the plans" {
  set_time_limit(120s)
  house = each(House.all)
  drawn = draft_of(house).sketch()
  var rng = random.new(1)
  for secret in drawn.wardrobes() {
    var solved = 0
    for _ in 0..30 {
      done = survey(Game(build(drawn, secret, edit rng), house.allowance))
      if done.findings().is_certain() { solved += 1 }
    }

    expect solved >= 6
  }
}

test "no two runs in a house have the same title, since a game is saved by its titles" {
  drawn = draft_of(each(House.all)).sketch()
  titles = all_runs(drawn).map(run => run.title(drawn))
  expect Set.of(titles).size == titles.size
}

// A saved game is only a deal's number and some moves, so a change here would change its lengths.
test "the first deals stay as they are" {
  used = House.all.map(house => survey(house.deal(house.first_deal)).readings.size)
  expect used == [4, 4, 6, 7, 8, 9, 9, 8]
}
