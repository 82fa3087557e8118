// How the bench draws its vats, the minutes and Dip. What a press does is in dipping.stet.
import icons { Icon }
import widgets/tabs
import ../../share/dye { Color, Dye, Minutes, longest_dip, share_of }
import ../../src/cloths { ShownCloth }
import ../../src/vats { ShownVat }
import ../../src/workshops { Summary }
import ./cloth_views { VerdictBadge, is_in_play }
import ./dipping { Answer, describe_refusal, dipping }
import ./looks { Look, looking }
import ./queue_views { QueueAtAGlance, VatQueue }
import ./swatches { Swatch }
import ./turns { Turn, is_out_of_turn, is_taking_turns, turn_at }
import ./vat_forms { TopUpButton }
import ./vat_views { DyeBars, HeatBadge, Tub, describe_heat }

// `look` is at the chosen vat. `drawn` is the forecast, if there is one.
pub view DipPanel(
  workshop: Summary,
  cloth: ShownCloth,
  vats: List<ShownVat>,
  turns: List<Turn>,
  looks: looking,
  look: Look,
  edit minutes: Minutes,
  drawn: Dye?,
) {
  live controls = dipping(workshop, cloth, turns, looks, look)
  live turn = turn_at(turns, look.now.id)

  vat = look.now

  <section class="card stack" aria-label="Dip">
    <VatTabs
      workshop={workshop}
      vats={vats}
      turns={turns}
      selected={vat.id}
      on.select={@controls.choose(value)}
    />
    <tabs.Panel id="vats" class="bath">
      <Tub bath={vat.bath} heat={vat.heat}/>
      <div class="stack vat" aria-label={vat.name} role="group">
        <div class="row">
          <HeatBadge heat={vat.heat}/>
          <small class="muted">{describe_heat(vat.heat)}</small>
        </div>
        <DyeBars dye={vat.bath}/>
        <VatQueue workshop={workshop} vat={vat} turn={@turn}/>
        <TopUpButton
          workshop={workshop}
          vat={vat}
          disabled={is_out_of_turn(workshop, @turn)}
          on.pour={@controls.follow_own_top_up(look, value)}
        />
      </div>
    </tabs.Panel>
    if is_in_play(cloth) {
      <form on.submit={await @controls.dip(@minutes)}>
        <MinutesSlider minutes={edit @minutes} vat={vat}/>
        if drawn is some(share) { <Forecast cloth={cloth} drawn={share}/> }
        <div id="dip" class="dip-row">
          <BathBesideDip vat={vat} has_changed={look.is_stale()}/>
          <button class.primary={cloth.verdict != :matches} disabled={@controls.is_off}>
            "Dip for {@minutes.with_noun("minute", "minutes")}"
          </button>
        </div>
      </form>
    } else {
      <p id="dip" class="muted">"You can dip once your cloth has a reservation."</p>
    }

    // These come last, so that one that appears doesn't move the button from under the pointer.
    if @controls.report is some(answer) { <DipReport answer={answer}/> }
    if look.is_stale() {
      <div class="alert warning changed" role="status">
        <p>"{vat.name} has changed since you looked. {look.describe_change()}"</p>
        <button class="small" on.click={@controls.choose(vat)}>"Use the new bath"</button>
      </div>
    }
  </section>
}

// The bath is repeated here, level with Dip, so that no bar or notice can hide it and leave Dip.
view BathBesideDip(vat: ShownVat, has_changed: Bool) {
  <div id="beside-dip" class="beside-dip">
    if has_changed {
      <p class="badge warning">"This bath has changed"</p>
    } else {
      <p>"In {vat.name}"</p>
    }
    <dl>
      for color in Color.all {
        <div class="{color.name}">
          <dt>{color.label}</dt>
          <dd class="number">"{vat.bath.units(color)}"</dd>
        </div>
      }
    </dl>
  </div>
}

view VatTabs(
  workshop: Summary,
  vats: List<ShownVat>,
  turns: List<Turn>,
  selected: Text,
  on.select: ShownVat,
) {
  <tabs.Tabs
    id="vats"
    class="vat-tabs"
    aria-label="Vats"
    items={vats.map(vat => vat.id)}
    selected={selected}
    on.select={if vats.first_where(vat => vat.id == value) is some(vat) { on.select(vat) }}
  >
    view label(id) {
      vat = vats.first_where(it => it.id == id) else return
      <Tub bath={vat.bath} heat={vat.heat}/>
      <span>{vat.name}</span>
      if is_taking_turns(workshop) { <QueueAtAGlance turn={turn_at(turns, id)}/> }
    }
  </tabs.Tabs>
}

view MinutesSlider(edit minutes: Minutes, vat: ShownVat) {
  <div>
    <div class="heading">
      <label for="minutes">"Minutes in the vat"</label>
      <span class="share">
        "{@minutes} min draws about {share_of(100, vat.heat, @minutes)}% of the bath"
      </span>
    </div>
    <div class="minutes">
      <MinuteButton label="One minute less" step={-1} minutes={edit @minutes}/>
      <input id="minutes" type="range" min="1" max="{longest_dip}" value={edit @minutes}/>
      <MinuteButton label="One minute more" step={1} minutes={edit @minutes}/>
    </div>
  </div>
}

view MinuteButton(label: Str, step: Int, edit minutes: Minutes) {
  live stepped = Minutes.of(@minutes + step)

  <button
    type="button"
    class="icon"
    aria-label={label}
    disabled={@stepped is none}
    on.click={if @stepped is some(next) { @minutes = next }}
  >
    <Icon name={if step < 0 { icons.minus } else { icons.plus }}/>
  </button>
}

// On a phone the cloth is out of sight above, so the swatches are repeated here.
view Forecast(cloth: ShownCloth, drawn: Dye) {
  live dipped = cloth.dye.plus(drawn)

  <div class="forecast">
    <div>
      <p>"This dip would add {drawn.in_words()}."</p>
      <small class="muted">
        "Afterward: "<VerdictBadge verdict={cloth.order.shade.judge(@dipped)}/>
      </small>
    </div>
    <div class="narrow-only pair" aria-hidden="true">
      <Swatch label="Forecast" dye={@dipped}/>
      <Swatch label="Target" dye={cloth.order.shade.target}/>
    </div>
  </div>
}

view DipReport(answer: Answer) {
  match answer {
    :dipped(drawn, _) => <p class="alert report" role="status">
      "Your cloth drew {drawn.in_words()}."
    </p>
    :refused(stale) => <Refusal stale={stale}/>
  }
}

view Refusal(stale: Look) {
  // If there isn't room for the new bath too, the refusal wins.
  task come_into_sight {
    Window.scroll_into_view("beside-dip")
    Window.scroll_into_view("refusal")
  }

  <p id="refusal" class="alert danger report" role="alert">{describe_refusal(stale)}</p>
}
