import ./lodge { lodge }

test "rooms along one wall share its mark, unless something stands in front of it" {
  drawn = lodge()
  [library, study, hall, kitchen] = drawn.rooms.map(room => room.walls) else panic("four rooms")
  expect library.down.from == kitchen.down.from and library.across.to == study.across.from
  expect drawn.gaps.map(gap => gap.depth()) == [
    Span { from: hall.across.from, to: library.across.from },
    Span { from: study.across.to, to: kitchen.across.from },
    Span { from: hall.down.to, to: kitchen.down.to },
  ]
  expect drawn.gaps.all(gap => gap.depth().from != gap.depth().to)
  expect drawn.wardrobes().map(gap => drawn.gap_name(gap)) == ["Library wardrobe", "Hall wardrobe"]
}

test "neighbors and sightlines are read from the map" {
  drawn = lodge()
  expect drawn.neighbors.map(pair => (pair.first, pair.second))
    == [(0, 1), (0, 2), (1, 2), (1, 3), (2, 3)]
  expect drawn.sightlines.map(line => line.axis) == [:across, :down, :across]
}

test "two wings that look level on the map don't share a wall" {
  legend = [bare('A', "West"), bare('B', "East"), bare('C', "Middle")]
  rooms = Draft { map: "A.B\nCCC", legend, doorways: "AC BC" }.sketch().rooms
  expect rooms[0].walls.down.from != rooms[1].walls.down.from
  expect rooms[0].walls.down.to == rooms[1].walls.down.to
}
