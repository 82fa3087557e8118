test "a vat gives half of each color in its half time" {
  bath = Dye { red: 100, yellow: 40, blue: 8 }
  (heat, minutes) = each((Heat.hot, 10), (Heat.warm, 20), (Heat.cool, 40))
  expect drawn_from(bath, heat, minutes) == Dye { red: 50, yellow: 20, blue: 4 }
}

test "each color's share is rounded down" {
  // Ten minutes in a warm vat draw a third.
  expect drawn_from(Dye { red: 101, yellow: 2, blue: 3 }, :warm, 10) == Dye { red: 33, blue: 1 }
  expect drawn_from(Dye.of_each(1), :hot, 60).is_empty()
}

test "dye is put into words without the colors that it lacks" {
  expect Dye {}.in_words() == "no dye"
  expect Dye { yellow: 1 }.in_words() == "1 yellow"
  expect Dye { red: 12, blue: 3 }.in_words() == "12 red and 3 blue"
  expect Dye { red: 1, yellow: 2, blue: 3 }.in_words() == "1 red, 2 yellow and 3 blue"
}
