// How a vat's queue is shown, joined and left.
import ../../src/vats { ShownVat }
import ../../src/workshops { Summary }
import ./turns { Turn }
import ../../src/queues

// Draws nothing unless turns are taken. `turn` is none if the queue is empty.
pub view VatQueue(workshop: Summary, vat: ShownVat, turn: Turn?) {
  if workshop.turn_seconds is none { return }

  <div class="queue" class.mine={turn?.is_mine() == true}>
    <div class="state">
      if turn is some(current) {
        <b class="holder">
          {if current.is_mine() { "Your turn" } else { "{current.holder}'s turn" }}
        </b>
        <span>"{time_left(current)}, {current.waiting} waiting"</span>
        if current.position is some(ahead) and ahead > 0 { <span>"You're {in_line(ahead)}"</span> }
      } else {
        <span class="muted">"Nobody is queuing"</span>
      }
    </div>
    if workshop.rights.may_play {
      if turn?.position is none {
        <button
          class="small"
          aria-label="Join the queue for {vat.name}"
          on.click={await Server.queues.join(workshop.id, vat.id)}
        >
          "Join the queue"
        </button>
      } else {
        <button
          class="small"
          aria-label="Leave the queue for {vat.name}"
          on.click={await Server.queues.leave(workshop.id, vat.id)}
        >
          "Leave the queue"
        </button>
      }
    }
  </div>
}

// For a vat's tab. A screen reader gets the same from its panel, and isn't told of every second.
pub view QueueAtAGlance(turn: Turn?) {
  <small class="glance" aria-hidden="true">
    if turn is some(current) {
      <b class="holder">
        {if current.is_mine() { "Your turn" } else { current.holder }}
      </b>
      <span>{time_left(current)}</span>
      <span>"{current.waiting} waiting"</span>
      if current.position is some(ahead) and ahead > 0 {
        <b>
          {if ahead == 1 { "You're next" } else { "You're no. {ahead}" }}
        </b>
      }
    } else {
      <span>"No queue"</span>
    }
  </small>
}

fn time_left(turn: Turn) -> Text { "{turn.seconds_left} s left" }

fn in_line(ahead: Int) -> Text {
  if ahead == 1 { "next" } else { "number {ahead} in line" }
}
