// The top of each of a workshop's screens.
import ../../share/dye { Color }
import ../../share/limits { Allowance }
import ../../src/queues { ShownQueue }
import ../../src/workshops { Summary, Supplies }
import ./addresses { Screen }
import ./foreman_buttons { ForemanButtons }
import ./queue_views { TurnNotice }
import ./removal_views { RemovedNotice }

pub view WorkshopHeader(workshop: Summary, queues: List<ShownQueue>, current: Screen) {
  <header>
    <hgroup>
      <h1>{workshop.name}</h1>
      <p>
        "Run by {workshop.foreman}" if workshop.is_closed { ", and now closed" }
        if workshop.supplies is none { ". {describe(workshop.allowance)}" }
      </p>
    </hgroup>
    if workshop.supplies is some(supplies) { <SuppliesLeft supplies={supplies}/> }
    if workshop.rights.may_run { <ForemanButtons workshop={workshop}/> }
    if workshop.rights.may_join {
      <button class="primary" on.click={await Server.workshops.join(workshop.id)}>
        "Join this workshop"
      </button>
    }
  </header>
  <RemovedNotice workshop={workshop}/>
  <TurnNotice workshop={workshop} queues={queues}/>
  <nav class="screens" aria-label="Workshop">
    for screen in Screen.all {
      <a
        href={addresses.screen(workshop.id, screen)}
        aria-current={if screen == current { "page" }}
      >
        {screen.label}
      </a>
    }
  </nav>
}

fn describe(allowance: Allowance) -> Text {
  cloths = allowance.cloths.with_noun("cloth", "cloths")
  "Each apprentice gets {allowance.dye} units of each color and {cloths}."
}

pub view SuppliesLeft(supplies: Supplies) {
  <dl class="supplies" aria-label="What's left of your allowance">
    for color in Color.all {
      <div class="{color.name}">
        <dt>"{color.label} left"</dt>
        <dd class="number">"{supplies.dye.units(color)}"</dd>
      </div>
    }
    <div><dt>"Cloths left"</dt><dd class="number">"{supplies.cloths}"</dd></div>
  </dl>
}
