// How a vat and its bath are drawn.
import ../../share/dye { Color, Dye, Heat }
import ../../share/limits { vat_capacity }
import ./paint

// A wooden tub. The hotter it is, the more it steams.
pub view Tub(bath: Dye, heat: Heat) {
  live liquid = paint.of_bath(bath)

  <svg class="tub" viewBox="0 0 160 124" aria-hidden="true">
    <ellipse class="shadow" cx="80" cy="110" rx="66" ry="12"/>
    <path class="wood" d="M10 50 L21 102 A59 17 0 0 0 139 102 L150 50 Z"/>
    <path class="staves" d="M32 66 L39 114 M62 72 L65 118 M98 72 L95 118 M128 66 L121 114"/>
    <path class="hoop" d="M14.5 68 A66 20 0 0 0 145.5 68 M20 94 A60 17 0 0 0 140 94"/>
    <ellipse class="rim" cx="80" cy="50" rx="70" ry="24"/>
    <ellipse
      class="liquid"
      cx="80"
      cy="50"
      rx="64"
      ry="19.5"
      fill="rgb({@liquid.r} {@liquid.g} {@liquid.b})"
    />
    <path class="gleam" d="M34 47 Q48 37 76 36 M96 60 Q114 58 124 52"/>
    if heat != :cool { <path class="steam" d="M80 38 q-8 -9 0 -17 t0 -17"/> }
    if heat == :hot {
      <path class="steam" d="M56 42 q-8 -8 0 -15 t0 -15 M104 42 q-8 -8 0 -15 t0 -15"/>
    }
  </svg>
}

// A bar and a number for each color. A full bar is all that a vat holds.
pub view DyeBars(dye: Dye) {
  <dl class="bars">
    for color in Color.all {
      percent = 100 * dye.units(color) / vat_capacity.units(color)
      <div class="{color.name}">
        <dt>{color.label}</dt>
        <dd class="track" aria-hidden="true"><span style.width="{percent}%"></span></dd>
        <dd class="number">"{dye.units(color)}"</dd>
      </div>
    }
  </dl>
}

pub view HeatBadge(heat: Heat) {
  <span class="badge" class.warning={heat == :warm} class.danger={heat == :hot}>{heat.label}</span>
}

pub fn describe_heat(heat: Heat) -> Text { "Gives half its dye in {heat.half_time} minutes" }
