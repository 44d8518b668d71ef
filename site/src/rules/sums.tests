import ./lodge { lodge, lodge_plan, measured }

fn sums_after(titles: [Str]) -> List<Sum> {
  find_sums(lodge(), measured(lodge_plan(), titles).readings)
}

test "unrelated readings make no sum" {
  expect sums_after(["Hall, west to east", "Library, west to east", "Library to Hall"]).is_empty()
}

test "two rooms and their wall fall short of the hall beside them" {
  found = sums_after(["Library, west to east", "Hall, west to east", "Study, west to east"])
  expect found.map(sum => (sum.closed_by, sum.longer.total(), sum.shorter.total())) == [(2, 37, 23)]
  expect found[0].shorter.gaps.sorted() == [0, 1] and found[0].longer.gaps.is_empty()
}

test "two rooms and their wall add up to the run through them" {
  found = sums_after(["Library, west to east", "Study, west to east", "Library to Study"])
  expect found.map(sum => sum.missing()) == [0]
}
