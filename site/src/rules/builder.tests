import ./lodge { lodge }

test "any seed builds a house with its room behind the chosen wardrobe" (seed: u32) {
  var rng = random.new(seed)
  secret = each(0, 2)
  expect build(lodge(), secret, edit rng).secret == secret
}

test "the family's proportions tell little about the real ones" {
  var rng = random.new(1), differences = List<Int>()
  for _ in 0..20 {
    real = build(lodge(), 2, edit rng)
    widths = real.sketch.rooms.map(room => room.walls.across.inside(real.at))
    differences.push(widths[0] - widths[1])
  }

  // The Library and the Study are drawn the same.
  expect differences.any(feet => feet >= 3) and differences.any(feet => feet <= -3)
}
