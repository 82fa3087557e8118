// How a vat's queue is shown, joined and left.
import ../../src/queues { ShownQueue }
import ../../src/vats { ShownVat }
import ../../src/workshops { Summary }
import ./addresses
import ./turns { Turn, countdown, is_taking_turns }

// Draws nothing unless turns are taken. `turn` is none if the queue is empty.
pub view VatQueue(workshop: Summary, vat: ShownVat, turn: Turn?) {
  if not is_taking_turns(workshop) { return }

  <div class="queue" class.mine={turn?.is_mine() == true}>
    <div class="state">
      if turn is some(current) {
        <b class="holder">
          {if current.is_mine() { "Your turn" } else { "{current.holder}'s turn" }}
        </b>
        <span>"{time_left(current)}, {current.waiting} waiting"</span>
        if current.position is some(ahead) and ahead > 0 { <span>"You're {in_line(ahead)}"</span> }
      } else {
        <span class="muted">"Nobody is queuing"</span>
      }
    </div>
    if workshop.rights.may_play {
      if turn?.position is none {
        <button
          class="small"
          aria-label="Join the queue for {vat.name}"
          on.click={await Server.queues.join(workshop.id, vat.id)}
        >
          "Join the queue"
        </button>
      } else {
        <button
          class="small"
          aria-label="Leave the queue for {vat.name}"
          on.click={await Server.queues.leave(workshop.id, vat.id)}
        >
          "Leave the queue"
        </button>
      }
    }
  </div>
}

// For a vat's tab. A screen reader gets the same from its panel, and isn't told of every second.
pub view QueueAtAGlance(turn: Turn?) {
  <small class="glance" aria-hidden="true">
    if turn is some(current) {
      <b class="holder">
        {if current.is_mine() { "Your turn" } else { current.holder }}
      </b>
      <span>{time_left(current)}</span>
      <span>"{current.waiting} waiting"</span>
      if current.position is some(ahead) and ahead > 0 {
        <b>
          {if ahead == 1 { "You're next" } else { "You're no. {ahead}" }}
        </b>
      }
    } else {
      <span>"No queue"</span>
    }
  </small>
}

// Tells a player where they stand, and leads to that vat. It's there even when they're in no queue,
// so that nothing moves when their turn comes. `on.go` gets the vat as they follow the link.
pub view TurnNotice(workshop: Summary, queues: List<ShownQueue>, on.go: ShownVat) {
  live clock = countdown(workshop, queues)
  live own = @clock.turns.first_where(it => it.position is not none)

  if not is_taking_turns(workshop) or not workshop.rights.may_play { return }

  <div class="notice" class.mine={@own?.is_mine() == true}>
    <p>
      <span role="status">{standing_of(@own)}</span>
      if @own is some(turn) and turn.is_mine() { <span role="timer">" {time_left(turn)}"</span> }
    </p>
    if @own is some(turn) {
      <a class="button small" href={way_to_vat(workshop, turn.vat)} on.click={on.go(turn.vat)}>
        "Go to the vat"
      </a>
    }
  </div>
}

fn standing_of(own: Turn?) -> Text {
  turn = own else return "To top up or dip, join a vat's queue."
  if turn.position is some(ahead) and ahead > 0 {
    return "You're {in_line(ahead)} at {turn.vat.name}."
  }

  "It's your turn at {turn.vat.name}."
}

// The bench opens at the vat that they're queuing for. With no cloth, they can still top up.
fn way_to_vat(workshop: Summary, vat: ShownVat) -> Href {
  cloth_id =
    workshop.cloth_in_hand_with_turns else return addresses.vat_on_floor(workshop.id, vat.id)
  addresses.dip_on_bench(workshop.id, cloth_id)
}

fn time_left(turn: Turn) -> Text { "{turn.seconds_left} s left" }

fn in_line(ahead: Int) -> Text {
  if ahead == 1 { "next" } else { "number {ahead}" }
}
