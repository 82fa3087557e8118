// The bench, where an apprentice works on one cloth.
import icons { Icon }
import router
import ../../share/dye { Dye, Minutes, drawn_from }
import ../../src/cloths { ShownCloth }
import ../../src/queues { ShownQueue }
import ../../src/vats { ShownVat }
import ../../src/workshops { Summary }
import ./cloth_buttons { ChangeOrderButton, HandInButton, ScrapButton }
import ./cloth_views {
  BesideTarget, Gauges, UnreservedNotice, VerdictBadge, advice_for, is_in_play,
}
import ./dip_panel { DipPanel }
import ./layout { Shell }
import ./queue_views { TurnNotice }
import ./removal_views { RemovedNotice }
import ./swatches { Recipe }
import ./turns { countdown }
import ./workshop_header { SuppliesLeft }

view BenchScreen(id: Text, cloth_id: Text) at "/workshops/{id}/cloths/{cloth_id}" in Shell {
  live workshop = await Server.workshops.summary(id)
  live cloth = await Server.cloths.one(id, cloth_id)
  live all_vats = await Server.vats.list(id)
  live all_queues = await Server.queues.list(id)

  <title>"{@cloth.order.name}, {@workshop.name}"</title>
  <header>
    <hgroup>
      <a class="back" href="/workshops/{id}"><Icon name={icons.arrow_left}/>{@workshop.name}</a>
      <h1>{@cloth.order.name}</h1>
      <Recipe shade={@cloth.order.shade}/>
    </hgroup>
    if @workshop.supplies is some(supplies) { <SuppliesLeft supplies={supplies}/> }
  </header>
  if @workshop.is_closed { <p class="alert">"This workshop has closed."</p> }
  <RemovedNotice workshop={@workshop}/>

  // The bench starts over when the first vat is set up, so that it has one to look at.
  <Bench
    key={(@cloth.id, @all_vats.is_empty())}
    workshop={@workshop}
    cloth={@cloth}
    vats={@all_vats}
    queues={@all_queues}
  />
}

// Back shows the baths that were left, and then starts the screen over with the fresh ones. These
// outlast that, so that it can't count as a look, or undo a choice.
var last_looks = Map<Text, ShownVat>()  // by the cloth's id
var minutes: Minutes = 10

view Bench(workshop: Summary, cloth: ShownCloth, vats: List<ShownVat>, queues: List<ShownQueue>) {
  // The chosen vat, as it was when the apprentice last looked at it.
  var looked = first_look(cloth, vats, queues)

  // A look is remembered at once, since the screen may start over before it's next drawn.
  fn look_at(chosen: ShownVat) {
    @looked = chosen
    @last_looks[cloth.id] = chosen
  }

  task remember_first_look {
    if @looked is some(seen) { @last_looks[cloth.id] = seen }
  }

  live clock = countdown(workshop, queues)
  live vat = latest(vats, @looked)
  live is_dipping = workshop.rights.may_play and is_in_play(cloth)

  // A cloth that can't be dipped doesn't keep its owner from the queues.
  live shows_vats = @is_dipping
    or (workshop.rights.may_play and cloth.stage == :in_hand and workshop.turn_seconds is not none)
  live drawn: Dye? = if @is_dipping and workshop.shows_forecast and @vat is some(vat) {
    drawn_from(vat.bath, vat.heat, @minutes)
  } else {
    none
  }

  // By the time that this comes, they may have chosen their next vat, or seen a later bath.
  fn take_in(shown: ShownVat) {
    if @looked is some(seen) and seen.id == shown.id and seen.revision <= shown.revision {
      look_at(shown)
    }
  }

  <TurnNotice
    workshop={workshop}
    queues={queues}
    on.go={if @looked?.id != value.id { look_at(value) }}
  />
  <div class="bench">
    <ClothPanel
      workshop={workshop}
      cloth={cloth}
      forecast={@drawn.map(share => cloth.dye.plus(share))}
    />
    if @shows_vats {
      if @vat is some(vat) {
        <DipPanel
          workshop={workshop}
          cloth={cloth}
          vats={vats}
          turns={@clock.turns}
          vat={vat}
          looked={@looked else vat}
          minutes={edit @minutes}
          drawn={@drawn}
          on.look={look_at(value)}
          on.show={take_in(value)}
        />
      } else {
        <p class="empty">"No vat has been set up yet."</p>
      }
    } else if workshop.rights.may_play and cloth.stage == :in_hand {
      <p class="empty">
        "Dipping this cloth can't help now. Press Change order to see whether it suits another shade, or scrap it."
      </p>
    }
  </div>
}

fn first_look(cloth: ShownCloth, vats: [ShownVat], queues: [ShownQueue]) -> ShownVat? {
  if router.arrival == :back_forward and @last_looks.get(cloth.id) is some(seen) { return seen }
  if queues.first_where(it => it.position is not none) is some(own) { return own.vat }
  likeliest_vat(vats, cloth.order.shade.lacking(cloth.dye))
}

// The vat whose bath leans most toward what a cloth lacks.
fn likeliest_vat(vats: [ShownVat], lacking: Dye) -> ShownVat? {
  vats.max_by(vat => {
    overlap = dye.Color.all.sum(color => vat.bath.units(color) * lacking.units(color))
    overlap / (vat.bath.total() + 1)
  })
}

// A refusal can bring a newer bath than the list has, if the page has fallen behind.
fn latest(vats: [ShownVat], looked: ShownVat?) -> ShownVat? {
  seen = try looked
  vats.first_where(vat => vat.id == seen.id and vat.revision > seen.revision) else seen
}

view ClothPanel(workshop: Summary, cloth: ShownCloth, forecast: Dye?) {
  <section class="card stack cloth" aria-label="Your cloth">
    <div class="heading">
      <h2>"Your cloth {cloth.number}"</h2>
      <VerdictBadge verdict={cloth.verdict}/>
    </div>
    <BesideTarget dye={cloth.dye} shade={cloth.order.shade} forecast={forecast}/>
    <Gauges dye={cloth.dye} shade={cloth.order.shade} forecast={forecast}/>
    <p class="advice">{advice_for(cloth)}</p>
    if workshop.rights.may_play and cloth.stage == :in_hand {
      <UnreservedNotice cloth={cloth}/>
      <div class="row buttons">
        <HandInButton workshop={workshop} cloth={cloth}/>
        <ChangeOrderButton workshop={workshop} cloth={cloth}/>
        <ScrapButton workshop={workshop} cloth={cloth}/>
      </div>
    }
  </section>
}
