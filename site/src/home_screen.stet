// The first screen lists the workshops, and lets a foreman open one.
import icons { Icon }
import router
import widgets/relative_time { RelativeTime }
import ../../share/limits { Allowance }
import ../../src/account
import ../../src/workshops { Listing }
import ./addresses
import ./allowance_fields { AllowanceFields }
import ./layout { Field, FormButtons, FormDialog, Shell }
import ./vat_views { Tub }

view HomeScreen() at "/" in Shell {
  live listings = await Server.workshops.list()
  live is_staff = await Server.account.is_staff()
  var is_opening = false

  <title>"Workshops"</title>
  <header>
    <hgroup>
      <h1>"Workshops"</h1>
      <p>"Each has its own vats, orders and apprentices."</p>
    </hgroup>
    if @is_staff {
      <button class="primary" on.click={@is_opening = true}>
        <Icon name={icons.plus}/>
        "Open a workshop"
      </button>
    }
  </header>
  if @listings.is_empty() {
    <p class="empty">
      "No workshop has been opened yet. When a foreman opens one, it appears here."
    </p>
  }
  <ul class="cards workshops">
    for listing in @listings { <WorkshopCard listing={listing}/> }
  </ul>
  if @is_opening { <OpenWorkshop on.close={@is_opening = false}/> }
}

view WorkshopCard(listing: Listing) {
  <li class="card stack">
    <div class="heading">
      <h2><a href={addresses.floor(listing.id)}>{listing.name}</a></h2>
      <span class="badge" class.success={not listing.is_closed}>
        if listing.is_closed { "Closed" } else { "Open" }
      </span>
    </div>
    <div class="little-tubs">
      for vat in listing.vats { <Tub bath={vat.bath} heat={vat.heat}/> }
    </div>
    <p>{listing.apprentices.with_noun("apprentice", "apprentices")}</p>
    <small class="muted">
      "Opened by {listing.foreman}, "
      <RelativeTime at={listing.opened_at} is_past={true}/>
    </small>
  </li>
}

view OpenWorkshop(on.close) {
  var takes_turns = true

  <FormDialog title="Open a workshop" on.close={on.close()}>
    <form
      on.submit={
        id = await Server.workshops.open(form)
        router.push(addresses.floor(id))
      }
    >
      <Field label="Name" name="name" placeholder="Monday's class" required autofocus/>
      <AllowanceFields allowance={Allowance {}}/>
      <label>
        <input type="checkbox" name="shows_forecast" checked/>
        "Forecast each dip"
        <small>"Without this, apprentices work out for themselves what a dip will do."</small>
      </label>
      <label>
        <input type="checkbox" name="takes_turns" checked={edit @takes_turns}/>
        "Take turns"
        <small>
          "Apprentices queue for each vat, and reserve the cloths that orders want. This can't be changed later."
        </small>
      </label>
      if @takes_turns {
        <Field label="Seconds in a turn" name="turn_seconds" type="number" value={30} required/>
      }
      <FormButtons submit="Open the doors" on.cancel={on.close()}/>
    </form>
  </FormDialog>
}
