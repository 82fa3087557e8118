// Dye, and what a dip does with it. The server plays by these functions, and the page uses the same
// ones for its forecasts.

pub table Color | label: Str {
  red           | "Red"
  yellow        | "Yellow"
  blue          | "Blue"
}

pub type Units = Int where 0 <= it, "Enter a whole number of units, 0 or more."

pub data Dye { red: Units = 0, yellow: Units = 0, blue: Units = 0 }

pub fn Dye.of_each(units: Units) -> Dye { Dye { red: units, yellow: units, blue: units } }

pub fn Dye.from_each(units_of: fn(Color) -> Units) -> Dye {
  Dye { red: units_of(:red), yellow: units_of(:yellow), blue: units_of(:blue) }
}

pub fn Dye.units(self, color: Color) -> Units {
  match color {
    :red => @red
    :yellow => @yellow
    :blue => @blue
  }
}

pub fn Dye.total(self) -> Int { @red + @yellow + @blue }

pub fn Dye.is_empty(self) -> Bool { self == Dye {} }

pub fn Dye.fits_in(self, limit: Dye) -> Bool {
  claim result == every color: Color { @units(color) <= limit.units(color) }

  @red <= limit.red and @yellow <= limit.yellow and @blue <= limit.blue
}

pub fn Dye.plus(self, more: Dye) -> Dye {
  Dye { red: @red + more.red, yellow: @yellow + more.yellow, blue: @blue + more.blue }
}

pub fn Dye.minus(self, part: Dye) -> Dye {
  require part.fits_in(self)

  Dye { red: @red - part.red, yellow: @yellow - part.yellow, blue: @blue - part.blue }
}

pub fn sum(dyes: [Dye]) -> Dye { Dye.from_each(color => dyes.sum(dye => dye.units(color))) }

pub fn Dye.limited_to(self, limit: Dye) -> Dye {
  Dye.from_each(color => min(@units(color), limit.units(color)))
}

// As in "12 red and 3 blue".
pub fn Dye.in_words(self) -> Text {
  present = Color.all.filter(color => @units(color) > 0)
  match present.map(color => "{@units(color)} {color.name}") {
    [only] => only
    [first, second] => "{first} and {second}"
    [first, second, third] => "{first}, {second} and {third}"
    else => "no dye"
  }
}

// ## Dipping

pub const longest_dip = 60

pub type Minutes = Int where 1 <= it <= longest_dip, "Choose from 1 to 60 minutes."

// `half_time` is how many minutes a cloth takes to draw half of the bath.
pub table Heat | label: Str | half_time: Int {
  cool         | "Cool"     | 40
  warm         | "Warm"     | 20
  hot          | "Hot"      | 10
}

// What a cloth draws out of a bath. The bath weakens as it goes, so each minute draws less than the
// one before.
pub fn drawn_from(bath: Dye, heat: Heat, minutes: Minutes) -> Dye {
  // Each color gives its share, rounded down.
  claim every color: Color {
    result.units(color) == bath.units(color) * minutes / (minutes + heat.half_time)
  }

  // A dip never takes what isn't there.
  claim result.fits_in(bath)

  Dye {
    red: share_of(bath.red, heat, minutes),
    yellow: share_of(bath.yellow, heat, minutes),
    blue: share_of(bath.blue, heat, minutes),
  }
}

pub fn share_of(units: Units, heat: Heat, minutes: Minutes) -> Units {
  units * minutes / (minutes + heat.half_time)
}

pub proof fn a_longer_dip_never_draws_less(bath: Dye, heat: Heat, short: Minutes, long: Minutes) {
  require short <= long
  claim drawn_from(bath, heat, short).fits_in(drawn_from(bath, heat, long))
}
