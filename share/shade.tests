const green = Shade { target: Dye { yellow: 40, blue: 20 }, tolerance: 3 }

test "both ends of the tolerance match" {
  expect green.judge(Dye { red: each(0, 3), yellow: each(37, 43), blue: each(17, 23) }) == :matches
}

test "one unit outside the tolerance doesn't match" {
  expect green.judge(Dye { yellow: 36, blue: 20 }) == :needs_more
  expect green.judge(Dye { yellow: 40, blue: 24 }) == :too_dark
  expect green.judge(Dye { red: 4, yellow: 40, blue: 20 }) == :too_dark
}

expect green.judge(Dye { yellow: 0, blue: 24 }) == :too_dark
expect green.judge(Dye {}) == :needs_more
