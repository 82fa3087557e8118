// The bench, where an apprentice works on one cloth.
import icons { Icon }
import ../../share/dye { Dye, Minutes, drawn_from }
import ../../src/cloths { ShownCloth }
import ../../src/queues { ShownQueue }
import ../../src/vats { ShownVat }
import ../../src/workshops { Summary }
import ./addresses
import ./cloth_buttons { ChangeOrderButton, HandInButton, ScrapButton }
import ./cloth_views {
  BesideTarget, Gauges, UnreservedNotice, VerdictBadge, advice_for, is_in_play,
}
import ./dip_panel { DipPanel }
import ./layout { Shell }
import ./looks { looking }
import ./queue_views { TurnNotice }
import ./removal_views { RemovedNotice }
import ./swatches { Recipe }
import ./turns { countdown, is_taking_turns }
import ./workshop_header { SuppliesLeft }

view BenchScreen(id: Text, cloth_id: Text) at "/workshops/{id}/cloths/{cloth_id}" in Shell {
  live workshop = await Server.workshops.summary(id)
  live cloth = await Server.cloths.one(id, cloth_id)
  live all_vats = await Server.vats.list(id)
  live all_queues = await Server.queues.list(id)

  <title>"{@cloth.order.name}, {@workshop.name}"</title>
  <header>
    <hgroup>
      <a class="back" href={addresses.floor(id)}><Icon name={icons.arrow_left}/>{@workshop.name}</a>
      <h1>{@cloth.order.name}</h1>
      <Recipe shade={@cloth.order.shade}/>
    </hgroup>
    if @workshop.supplies is some(supplies) { <SuppliesLeft supplies={supplies}/> }
  </header>
  if @workshop.is_closed { <p class="alert">"This workshop has closed."</p> }
  <RemovedNotice workshop={@workshop}/>

  // The bench starts over when the first vat is set up, so that it has one to look at.
  <Bench
    key={(@cloth.id, @all_vats.is_empty())}
    workshop={@workshop}
    cloth={@cloth}
    vats={@all_vats}
    queues={@all_queues}
  />
}

// This is outside the bench, so that it's kept for the next cloth, and when Back starts that over.
var minutes: Minutes = 10

view Bench(workshop: Summary, cloth: ShownCloth, vats: List<ShownVat>, queues: List<ShownQueue>) {
  live looks = looking(cloth, vats, queues)
  live clock = countdown(workshop, queues)
  live is_dipping = workshop.rights.may_play and is_in_play(cloth)

  // A cloth that can't be dipped doesn't keep its owner from the queues.
  live shows_vats = @is_dipping
    or (workshop.rights.may_play and cloth.stage == :in_hand and is_taking_turns(workshop))
  live drawn: Dye? = if @is_dipping and workshop.shows_forecast and @looks.look is some(look) {
    drawn_from(look.now.bath, look.now.heat, @minutes)
  } else {
    none
  }

  <TurnNotice workshop={workshop} queues={queues} on.go={@looks.go_to(value)}/>
  <div class="bench">
    <ClothPanel
      workshop={workshop}
      cloth={cloth}
      forecast={@drawn.map(share => cloth.dye.plus(share))}
    />
    if @shows_vats {
      if @looks.look is some(look) {
        <DipPanel
          workshop={workshop}
          cloth={cloth}
          vats={vats}
          turns={@clock.turns}
          looks={@looks}
          look={look}
          minutes={edit @minutes}
          drawn={@drawn}
        />
      } else {
        <p class="empty">"No vat has been set up yet."</p>
      }
    } else if workshop.rights.may_play and cloth.stage == :in_hand {
      <p class="empty">
        "Dipping this cloth can't help now. Press Change order to see whether it suits another shade, or scrap it."
      </p>
    }
  </div>
}

view ClothPanel(workshop: Summary, cloth: ShownCloth, forecast: Dye?) {
  <section class="card stack cloth" aria-label="Your cloth">
    <div class="heading">
      <h2>"Your cloth {cloth.number}"</h2>
      <VerdictBadge verdict={cloth.verdict}/>
    </div>
    <BesideTarget dye={cloth.dye} shade={cloth.order.shade} forecast={forecast}/>
    <Gauges dye={cloth.dye} shade={cloth.order.shade} forecast={forecast}/>
    <p class="advice">{advice_for(cloth)}</p>
    if workshop.rights.may_play and cloth.stage == :in_hand {
      <UnreservedNotice cloth={cloth}/>
      <div class="row buttons">
        <HandInButton workshop={workshop} cloth={cloth}/>
        <ChangeOrderButton workshop={workshop} cloth={cloth}/>
        <ScrapButton workshop={workshop} cloth={cloth}/>
      </div>
    }
  </section>
}
