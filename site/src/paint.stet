// The color that dye looks on the screen. Each unit filters out a little more of the light, as real
// dye does, so yellow over blue makes green, and more dye never looks lighter.
import ../../share/dye { Color, Dye }

pub data Rgb { r: Int, g: Int, b: Int }

const linen = Rgb { r: 250, g: 245, b: 233 }
const water = Rgb { r: 226, g: 238, b: 240 }

// The percentage of red, green and blue light that gets through a full shade of each dye.
table light_through(color: Color) -> Rgb {
  :red    => Rgb { r: 84, g: 20, b: 32 }
  :yellow => Rgb { r: 99, g: 82, b: 15 }
  :blue   => Rgb { r: 22, g: 46, b: 82 }
}

pub fn of_cloth(dye: Dye) -> Rgb { filtered(linen, dye, full_shade: 60.0) }

// A bath is spread through a whole vat, so it takes more dye to look as deep.
pub fn of_bath(dye: Dye) -> Rgb { filtered(water, dye, full_shade: 130.0) }

fn filtered(base: Rgb, dye: Dye, full_shade: F64) -> Rgb {
  Rgb {
    r: channel(base, dye, full_shade, light => light.r),
    g: channel(base, dye, full_shade, light => light.g),
    b: channel(base, dye, full_shade, light => light.b),
  }
}

fn channel(base: Rgb, dye: Dye, full_shade: F64, pick: fn(Rgb) -> Int) -> Int {
  var light = F64(pick(base))
  for color in Color.all {
    light *= (F64(pick(light_through(color))) / 100.0).pow(F64(dye.units(color)) / full_shade)
  }

  light.round().to_int_clamped(0, 255)
}
