// The shade that an order asks for, and how a cloth compares with it.
import ./dye { Color, Dye }

pub const deepest_shade = 100

pub type Tolerance = Int where 0 <= it <= 20, "Enter from 0 to 20 units."

// Each color may be up to `tolerance` units over or under.
pub data Shade { target: Dye, tolerance: Tolerance }
  where target.fits_in(Dye.of_each(deepest_shade)), "Ask for up to 100 units of each color."

pub table Verdict | label: Str {
  needs_more      | "Needs more dye"
  matches         | "Matches"
  too_dark        | "Too dark"
}

pub fn Shade.least(self, color: Color) -> Int { max(0, @target.units(color) - @tolerance) }
pub fn Shade.most(self, color: Color) -> Int { @target.units(color) + @tolerance }

// The least dye that would bring each color up into the tolerance.
pub fn Shade.lacking(self, cloth: Dye) -> Dye {
  Dye.from_each(color => max(0, @least(color) - cloth.units(color)))
}

// How far each color is past the tolerance.
pub fn Shade.excess(self, cloth: Dye) -> Dye {
  Dye.from_each(color => max(0, cloth.units(color) - @most(color)))
}

pub fn Shade.judge_color(self, cloth: Dye, color: Color) -> Verdict {
  if cloth.units(color) > @most(color) { return :too_dark }
  if cloth.units(color) < @least(color) { :needs_more } else { :matches }
}

// One color that's over spoils the cloth, whatever the others lack.
pub fn Shade.judge(self, cloth: Dye) -> Verdict {
  claim (result == :matches)
    == ((cloth.red - @target.red).abs() <= @tolerance
      and (cloth.yellow - @target.yellow).abs() <= @tolerance
      and (cloth.blue - @target.blue).abs() <= @tolerance)
  claim (result == :too_dark)
    == (cloth.red - @target.red > @tolerance
      or cloth.yellow - @target.yellow > @tolerance
      or cloth.blue - @target.blue > @tolerance)

  verdicts = [@judge_color(cloth, :red), @judge_color(cloth, :yellow), @judge_color(cloth, :blue)]
  if verdicts.has(:too_dark) { return :too_dark }
  if verdicts.has(:needs_more) { :needs_more } else { :matches }
}

// Nobody is told to give up on a cloth that more dye could save.
pub proof fn too_dark_is_past_saving(shade: Shade, cloth: Dye, darker: Dye) {
  require shade.judge(cloth) == :too_dark and cloth.fits_in(darker)
  claim shade.judge(darker) == :too_dark
}

// Nobody is told to add dye to a cloth that no amount of it could save.
pub proof fn needs_more_can_be_saved(shade: Shade, cloth: Dye) {
  require shade.judge(cloth) == :needs_more
  claim any darker: Dye { cloth.fits_in(darker) and shade.judge(darker) == :matches }

  darkest = Dye { red: shade.most(:red), yellow: shade.most(:yellow), blue: shade.most(:blue) }
  prove cloth.fits_in(darkest) and shade.judge(darkest) == :matches
}
