import ./lodge { lodge, lodge_plan, lodge_positions }

fn is_accepted(gaps: [Int], secret: Int) -> Bool {
  Plan.checked(lodge(), lodge_positions(12, 10, 9, gaps), secret) is not none
}

test "the rooms' sizes include the walls and voids beside them" {
  real = lodge_plan()
  sizes = real.sketch.rooms.map(
    room => (room.walls.across.inside(real.at), room.walls.down.inside(real.at))
  )
  expect sizes == [(12, 14), (10, 14), (37, 9), (17, 27)]
}

test "a plan needs exactly one room-sized void, behind the wardrobe that it names" {
  expect is_accepted([9, 3, 5], 0) and is_accepted([0, 5, 9], 2)
  expect not is_accepted([8, 3, 0], 0)
  expect not is_accepted([9, 3, 9], 0)
  expect not is_accepted([9, 3, 6], 0)
  expect not is_accepted([9, 3, 0], 2)
  expect not is_accepted([0, 9, 0], 1)
  expect not is_accepted([9, 0, 0], 0)
}

test "an innocent wardrobe hides nothing, or 3 to 5 ft" {
  expect [0, 1, 2, 3, 4, 5, 6, 7, 8].filter(feet => is_accepted([9, 3, feet], 0)) == [0, 3, 4, 5]
}

test "a plan has to keep its sketch's limits" {
  var at = lodge_plan().at
  at[lodge().sightlines[0].mark] = at[lodge().rooms[0].walls.down.from]
  expect Plan.checked(lodge(), at, 0) is none
}
