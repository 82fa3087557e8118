// Choosing a vat and a time, and dipping.
import icons { Icon }
import widgets/tabs
import widgets/toasts
import ../../share/dye { Color, Dye, Minutes, longest_dip, share_of }
import ../../src/cloths { ShownCloth }
import ../../src/dips { Dip }
import ../../src/vats { ShownVat }
import ../../src/workshops { Summary }
import ./cloth_views { VerdictBadge, as_seen, is_in_play }
import ./queue_views { QueueAtAGlance, VatQueue }
import ./swatches { Swatch }
import ./turns { Turn, is_out_of_turn, turn_at }
import ./vat_forms { TopUpButton }
import ./vat_views { DyeBars, HeatBadge, Tub, describe_heat }

const time_to_notice = 700ms

// What came of the last press of Dip.
type Report = dipped(drawn: Dye, now: ShownVat) | refused(was: ShownVat, now: ShownVat)

// By the time that an answer comes, the bench may have started over after Back, or been left. So
// it waits here, under its cloth's id, until a bench has shown it for long enough.
var unread = Map<Text, Report>()

// A bench that has only started over needs a little longer to have shown it.
action tell_if_missed(cloth_id: Text, answer: Report) {
  restart if running for cloth_id

  await sleep(time_to_notice * 2)
  if @unread.get(cloth_id) == answer and answer is :refused(was, now) {
    toasts.show(describe_refusal(was, now), kind: :error, duration: 10s)
  }
}

// `vat` follows other people's changes, and `looked` doesn't. A dip is sent with `looked`, so a
// change that arrives just before the press can't be taken for one that the apprentice has seen.
// `on.show` gets the vat that a dip's answer or the start of their turn has shown them.
pub view DipPanel(
  workshop: Summary,
  cloth: ShownCloth,
  vats: List<ShownVat>,
  turns: List<Turn>,
  vat: ShownVat,
  looked: ShownVat,
  edit minutes: Minutes,
  drawn: Dye?,
  on.look: ShownVat,
  on.show: ShownVat,
) {
  var report: Report? = none

  live unread_answer = @unread.get(cloth.id)
  live has_changed = vat.revision != looked.revision
  live turn = turn_at(turns, vat.id)
  live own_turn = turns.first_where(it => it.is_mine())

  // A turn is known by when it began. Dip takes no press until it's the one that was `noticed`.
  live own_turn_began = @own_turn?.began_at
  var noticed: Moment? = none
  var latest_turn = Moment.epoch()
  var shown_at = Clock.monotonic()

  task take_in_turn {
    restart on @own_turn_began

    // A late update can take a turn away and bring it back with another bath, or move its start
    // earlier. That's a look with its own pause, but not a new turn, so a refusal stays.
    @noticed = none
    own = @own_turn else return
    is_new = own.began_at > @latest_turn
    if is_new { @latest_turn = own.began_at }

    // After Back, the bench may only now hear of a turn that began while it wasn't showing.
    was_showing = own.vat.id == vat.id and own.lasted < Clock.monotonic() - @shown_at
    if was_showing {
      if is_new { @report = none }
      on.show(own.vat)
    }

    await sleep(time_to_notice)
    @noticed = @own_turn_began
  }

  fn look_at(chosen: ShownVat) {
    @report = none
    on.look(chosen)
  }

  task take_in_answer {
    restart on @unread_answer

    answer = @unread_answer else return
    @report = answer
    match answer {
      :dipped(_, now) | :refused(_, now) => on.show(now)
    }

    await sleep(time_to_notice)
    _ = @unread.swap_remove(cloth.id)
  }

  fn dip() {
    // A form that has started over doesn't know of the pause below.
    if @unread.has(cloth.id) { return }

    (was, cloth_id) = (copy looked, copy cloth.id)
    plan = Dip { vat_id: was.id, revision: was.revision, minutes: @minutes }
    @report = none
    answer: Report = match await Server.dips.make(workshop.id, as_seen(cloth), plan) {
      :dipped(share, now) => :dipped(share, now)
      :refused(now) => :refused(was, now)
    }

    @unread[cloth_id] = answer
    tell_if_missed(cloth_id, answer)

    // The form takes no presses until this is over, so one that was made before the answer could be
    // read isn't taken for a dip in the new bath.
    await sleep(time_to_notice)
  }

  <section class="card stack" aria-label="Dip">
    <VatTabs
      workshop={workshop}
      vats={vats}
      turns={turns}
      selected={vat.id}
      on.select={look_at(value)}
    />
    <tabs.Panel id="vats" class="bath">
      <Tub bath={vat.bath} heat={vat.heat}/>
      <div class="stack vat" aria-label={vat.name} role="group">
        <div class="row">
          <HeatBadge heat={vat.heat}/>
          <small class="muted">{describe_heat(vat.heat)}</small>
        </div>
        <DyeBars dye={vat.bath}/>
        <VatQueue workshop={workshop} vat={vat} turn={@turn}/>
        // Their own top-up is no surprise, unless someone else's change came before it.
        <TopUpButton
          workshop={workshop}
          vat={vat}
          disabled={is_out_of_turn(workshop, @turn)}
          on.pour={
            if value.id == looked.id and value.revision == looked.revision + 1 { look_at(value) }
          }
        />
      </div>
    </tabs.Panel>
    if is_in_play(cloth) {
      <form on.submit={await dip()}>
        <MinutesSlider minutes={edit @minutes} vat={vat}/>
        if drawn is some(share) { <Forecast cloth={cloth} drawn={share}/> }
        <div id="dip" class="dip-row">
          <BathBesideDip vat={vat} has_changed={@has_changed}/>
          <button
            class.primary={cloth.verdict != :matches}
            disabled={is_out_of_turn(workshop, @turn) or @noticed != @own_turn_began}
          >
            "Dip for {@minutes.with_noun("minute", "minutes")}"
          </button>
        </div>
      </form>
    } else {
      <p id="dip" class="muted">"You can dip once your cloth has a reservation."</p>
    }

    // These come last, so that one that appears doesn't move the button from under the pointer.
    if @report is some(latest) { <DipReport report={latest}/> }
    if @has_changed {
      <div class="alert warning changed" role="status">
        <p>"{vat.name} has changed since you looked. {describe_change(looked, vat)}"</p>
        <button class="small" on.click={look_at(vat)}>"Use the new bath"</button>
      </div>
    }
  </section>
}

// The bath is repeated here, level with Dip, so that no bar or notice can hide it and leave Dip.
view BathBesideDip(vat: ShownVat, has_changed: Bool) {
  <div id="beside-dip" class="beside-dip">
    if has_changed {
      <p class="badge warning">"This bath has changed"</p>
    } else {
      <p>"In {vat.name}"</p>
    }
    <dl>
      for color in Color.all {
        <div class="{color.name}">
          <dt>{color.label}</dt>
          <dd class="number">"{vat.bath.units(color)}"</dd>
        </div>
      }
    </dl>
  </div>
}

view VatTabs(
  workshop: Summary,
  vats: List<ShownVat>,
  turns: List<Turn>,
  selected: Text,
  on.select: ShownVat,
) {
  <tabs.Tabs
    id="vats"
    class="vat-tabs"
    aria-label="Vats"
    items={vats.map(vat => vat.id)}
    selected={selected}
    on.select={if vats.first_where(vat => vat.id == value) is some(vat) { on.select(vat) }}
  >
    view label(id) {
      vat = vats.first_where(it => it.id == id) else return
      <Tub bath={vat.bath} heat={vat.heat}/>
      <span>{vat.name}</span>
      if workshop.turn_seconds is not none { <QueueAtAGlance turn={turn_at(turns, id)}/> }
    }
  </tabs.Tabs>
}

view MinutesSlider(edit minutes: Minutes, vat: ShownVat) {
  <div>
    <div class="heading">
      <label for="minutes">"Minutes in the vat"</label>
      <span class="share">
        "{@minutes} min draws about {share_of(100, vat.heat, @minutes)}% of the bath"
      </span>
    </div>
    <div class="minutes">
      <MinuteButton label="One minute less" step={-1} minutes={edit @minutes}/>
      <input id="minutes" type="range" min="1" max="{longest_dip}" value={edit @minutes}/>
      <MinuteButton label="One minute more" step={1} minutes={edit @minutes}/>
    </div>
  </div>
}

view MinuteButton(label: Str, step: Int, edit minutes: Minutes) {
  live stepped = Minutes.of(@minutes + step)

  <button
    type="button"
    class="icon"
    aria-label={label}
    disabled={@stepped is none}
    on.click={if @stepped is some(next) { @minutes = next }}
  >
    <Icon name={if step < 0 { icons.minus } else { icons.plus }}/>
  </button>
}

// On a phone the cloth is out of sight above, so the swatches are repeated here.
view Forecast(cloth: ShownCloth, drawn: Dye) {
  live dipped = cloth.dye.plus(drawn)

  <div class="forecast">
    <div>
      <p>"This dip would add {drawn.in_words()}."</p>
      <small class="muted">
        "Afterward: "<VerdictBadge verdict={cloth.order.shade.judge(@dipped)}/>
      </small>
    </div>
    <div class="narrow-only pair" aria-hidden="true">
      <Swatch label="Forecast" dye={@dipped}/>
      <Swatch label="Target" dye={cloth.order.shade.target}/>
    </div>
  </div>
}

view DipReport(report: Report) {
  match report {
    :dipped(drawn, _) => <p class="alert report" role="status">
      "Your cloth drew {drawn.in_words()}."
    </p>
    :refused(was, now) => <Refusal was={was} now={now}/>
  }
}

view Refusal(was: ShownVat, now: ShownVat) {
  // If there isn't room for the new bath too, the refusal wins.
  task come_into_sight {
    Window.scroll_into_view("beside-dip")
    Window.scroll_into_view("refusal")
  }

  <p id="refusal" class="alert danger report" role="alert">{describe_refusal(was, now)}</p>
}

fn describe_refusal(was: ShownVat, now: ShownVat) -> Text {
  "Your dip was refused, because {now.name} changed after you looked. {describe_change(was, now)} Your cloth is as it was."
}

fn describe_change(was: ShownVat, now: ShownVat) -> Text {
  "It had {was.bath.in_words()}, and {now.changed_by} has left it with {now.bath.in_words()}."
}
