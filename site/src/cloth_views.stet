// How a cloth is shown beside its target.
import calls { Seen }
import ../../share/dye { Color, Dye }
import ../../share/shade { Shade, Verdict }
import ../../src/cloths { ClothAsSeen, ShownCloth }
import ./swatches { Swatch }

// The pieces hang edge to edge, where a small difference is easiest to see.
pub view BesideTarget(dye: Dye, shade: Shade, forecast: Dye? = none, ...div) {
  <div class="pieces" ...>
    <figure><Swatch label="Cloth" dye={dye}/><figcaption>"Cloth"</figcaption></figure>
    if forecast is some(dipped) {
      <figure>
        <Swatch label="After the dip" dye={dipped}/><figcaption>"After the dip"</figcaption>
      </figure>
    }
    <figure><Swatch label="Target" dye={shade.target}/><figcaption>"Target"</figcaption></figure>
  </div>
}

// For each color, a bar that has to end inside a marked window.
pub view Gauges(dye: Dye, shade: Shade, forecast: Dye? = none) {
  // The colors share a scale, which leaves room to show a bar that has gone too far.
  live scale = (Color.all.map(color => shade.most(color)).max() else 0) + 10

  <dl class="gauges">
    for color in Color.all {
      (least, most) =
        (percent_of(shade.least(color), @scale), percent_of(shade.most(color), @scale))
      <div class="{color.name}">
        <dt>{color.label}</dt>
        <dd class="track" aria-hidden="true">
          if forecast is some(dipped) {
            <span class="forecast" style.width="{percent_of(dipped.units(color), @scale)}%"></span>
          }
          <span class="level" style.width="{percent_of(dye.units(color), @scale)}%"></span>
          <span class="window" style.left="{least}%" style.width="{most - least}%"></span>
        </dd>
        <dd class="reading">
          <b class={tone_of(shade.judge_color(dye, color))}>"{dye.units(color)}"</b>
          " of {window_in_words(shade, color)}"
        </dd>
      </div>
    }
  </dl>
}

fn percent_of(units: Int, scale: Int) -> Int { min(100, 100 * units / scale) }

fn window_in_words(shade: Shade, color: Color) -> Text {
  (least, most) = (shade.least(color), shade.most(color))
  if least == most { "{most}" } else { "{least}–{most}" }
}

pub table tone_of(verdict: Verdict) -> Literal {
  :needs_more => "warning"
  :matches    => "success"
  :too_dark   => "danger"
}

pub view VerdictBadge(verdict: Verdict) {
  <span class="badge verdict {tone_of(verdict)}">{verdict.label}</span>
}

// `children` are its buttons.
pub view ClothCard(cloth: ShownCloth, caption: Str, children: view()) {
  <li class="card stack cloth">
    <div>
      <div class="heading"><h3>{cloth.order.name}</h3><VerdictBadge verdict={cloth.verdict}/></div>
      <small class="muted caption">{caption}</small>
    </div>
    <BesideTarget dye={cloth.dye} shade={cloth.order.shade}/>
    <Gauges dye={cloth.dye} shade={cloth.order.shade}/>
    children()
  </li>
}

// Draws nothing if the cloth has a reservation, or needs none.
pub view UnreservedNotice(cloth: ShownCloth) {
  if cloth.lacks_reservation {
    <p class="alert warning unreserved" role="status">
      "This cloth has no reservation, so it can't be dipped or handed in. Move it to an order with room, or scrap it."
    </p>
  }
}

pub fn as_seen(cloth: ShownCloth) -> Seen<ClothAsSeen> {
  // allow(unchecked-edit): Only its owner changes a cloth, so a refresh brings no surprise.
  Seen.of(ClothAsSeen { id: cloth.id, order_id: cloth.order.id, dye: cloth.dye })
}

// Whether the cloth could still be accepted for its order.
pub fn is_in_play(cloth: ShownCloth) -> Bool {
  cloth.stage == :in_hand
    and cloth.order.status == :wanted
    and cloth.verdict != :too_dark
    and not cloth.lacks_reservation
}

// What stands between a cloth and its order.
pub fn advice_for(cloth: ShownCloth) -> Text {
  if cloth.stage != :in_hand { return "It was {cloth.stage.name}." }
  if cloth.order.status != :wanted { return "Its order has been {cloth.order.status.name}." }
  shade = cloth.order.shade
  match cloth.verdict {
    :matches => "Every color is within the tolerance."
    :needs_more => "It still needs at least {shade.lacking(cloth.dye).in_words()}."
    :too_dark => "It's over by {shade.excess(cloth.dye).in_words()}, and no dip can lighten it."
  }
}
