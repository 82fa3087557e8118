expect of_cloth(Dye {}) == linen

// This is 84%, 20% and 32% of linen's light.
expect of_cloth(Dye { red: 60 }) == Rgb { r: 210, g: 49, b: 75 }

test "yellow and blue make green" {
  mixed = of_cloth(Dye { yellow: 40, blue: 40 })
  expect mixed.g > mixed.r and mixed.g > mixed.b
}

test "more dye never looks lighter" (red: u8, yellow: u8, blue: u8, more: u8) {
  cloth = Dye { red, yellow, blue }
  added = each(Dye { red: more }, Dye { yellow: more }, Dye { blue: more })
  (before, after) = (of_cloth(cloth), of_cloth(cloth.plus(added)))
  expect after.r <= before.r and after.g <= before.g and after.b <= before.b
}
