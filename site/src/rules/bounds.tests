import ./lengths { exactly }

const left = Span { from: 0, to: 1 }
const right = Span { from: 1, to: 2 }
const whole = Span { from: 0, to: 2 }

test "two parts give the whole" {
  bounds = Bounds().narrowed([exactly(left, 12), exactly(right, 9)])
  expect (bounds.least(whole), bounds.most(whole)) == (21, 21)
  expect whole.inside(bounds.example()) == 20
}

test "the whole and a range for one part give a range for the other" {
  bounds = Bounds().narrowed([exactly(whole, 30), Limit { span: left, least: 2, most: 4 }])
  expect (bounds.least(right), bounds.most(right)) == (26, 28)
}

test "a limit that contradicts earlier ones is met as nearly as it can be" {
  wish = exactly(left, 40)
  bounds = Bounds().narrowed([exactly(whole, 30), Limit { span: right, least: 8 }, wish])
  expect (bounds.least(left), bounds.most(left)) == (22, 22)
  expect not bounds.ensures(wish)
}
