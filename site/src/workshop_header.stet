// The top of each of a workshop's screens.
import ../../share/dye { Color }
import ../../src/workshops { Summary, Supplies }

pub view WorkshopHeader(workshop: Summary) {
  <header>
    <hgroup><h1>{workshop.name}</h1><p>"Run by {workshop.foreman}"</p></hgroup>
    if workshop.supplies is some(supplies) { <SuppliesLeft supplies={supplies}/> }
    if workshop.seat == :onlooker {
      <button class="primary" on.click={await Server.workshops.join(workshop.id)}>
        "Join this workshop"
      </button>
    }
  </header>
}

pub view SuppliesLeft(supplies: Supplies) {
  <dl class="supplies" aria-label="What's left of your allowance">
    for color in Color.all {
      <div class="{color.name}">
        <dt>"{color.label} left"</dt>
        <dd class="number">"{supplies.dye.units(color)}"</dd>
      </div>
    }
  </dl>
}
