// The row of vats on the workshop's floor.
import icons { Icon }
import ../../share/limits { max_vats }
import ../../src/queues { ShownQueue }
import ../../src/vats { ShownVat }
import ../../src/workshops { Summary }
import ./queue_views { VatQueue }
import ./turns { Turn, countdown, is_out_of_turn, turn_at }
import ./vat_forms { ReplaceBath, SetUpVat, TopUpButton }
import ./vat_views { DyeBars, HeatBadge, Tub, describe_heat }

pub view VatRow(workshop: Summary, vats: List<ShownVat>, queues: List<ShownQueue>) {
  live clock = countdown(workshop, queues)
  var is_setting_up = false

  <section aria-label="Vats">
    <header>
      <h2>"Vats"</h2>
      if workshop.rights.may_run and vats.size < max_vats {
        <button on.click={@is_setting_up = true}><Icon name={icons.plus}/>"Set up a vat"</button>
      }
    </header>
    if vats.is_empty() { <p class="empty">"No vat has been set up yet."</p> }
    <ul class="cards vats">
      for vat in vats {
        <VatCard workshop={workshop} vat={vat} turn={turn_at(@clock.turns, vat.id)}/>
      }
    </ul>
    if @is_setting_up {
      <SetUpVat workshop_id={workshop.id} on.close={@is_setting_up = false}/>
    }
  </section>
}

view VatCard(workshop: Summary, vat: ShownVat, turn: Turn?) {
  var is_replacing = false

  <li id="vat-{vat.id}" class="card stack vat" aria-label={vat.name}>
    <Tub bath={vat.bath} heat={vat.heat}/>
    <div>
      <div class="heading"><h3>{vat.name}</h3><HeatBadge heat={vat.heat}/></div>
      <small class="muted">{describe_heat(vat.heat)}</small>
    </div>
    <DyeBars dye={vat.bath}/>
    <VatQueue workshop={workshop} vat={vat} turn={turn}/>
    <TopUpButton workshop={workshop} vat={vat} disabled={is_out_of_turn(workshop, turn)}/>
    if workshop.rights.may_run {
      <button
        class="small"
        aria-label="Replace the bath in {vat.name}"
        on.click={@is_replacing = true}
      >
        <Icon name={icons.refresh_cw}/>
        "Replace the bath"
      </button>
      if @is_replacing {
        <ReplaceBath workshop_id={workshop.id} vat={vat} on.close={@is_replacing = false}/>
      }
    }
  </li>
}
