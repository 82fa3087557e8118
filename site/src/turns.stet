// Whose turn it is at each vat, second by second.
import ../../share/queue { Queue, TurnSeconds }
import ../../src/queues { ShownQueue }
import ../../src/vats { ShownVat }
import ../../src/workshops { Summary }

// `waiting` leaves out the holder, and `position` is how many are ahead of the reader.
pub data Turn {
  vat: ShownVat,
  holder: Text,
  began_at: Moment,
  lasted: Duration,
  seconds_left: Int,
  waiting: Int,
  position: Int?,
}

pub fn Turn.is_mine(self) -> Bool { @position == 0 }

pub fn turn_at(turns: [Turn], vat_id: Str) -> Turn? { turns.first_where(it => it.vat.id == vat_id) }

// A workshop that has closed no longer is, and shows no queues or reservations.
pub fn is_taking_turns(workshop: Summary) -> Bool { workshop.turn_seconds_while_open is not none }

// Whether the reader has to wait before they can use this vat.
pub fn is_out_of_turn(workshop: Summary, turn: Turn?) -> Bool {
  is_taking_turns(workshop) and turn?.is_mine() != true
}

// Counts on from the server's last answer, so it doesn't matter if this device's clock is wrong.
// That answer took time to come, so the page never begins a turn before the server does.
pub helper countdown(workshop: Summary, queues: List<ShownQueue>) {
  var now = Moment.epoch()

  task count {
    restart on queues

    answered_at = queues.first()?.now else return
    heard_at = Clock.monotonic()
    loop {
      @now = answered_at + (Clock.monotonic() - heard_at)
      await sleep(200ms)
    }
  }

  pub live turns: List<Turn> =
    queues.filter_map(it => turn_in(it, max(it.now, @now), try workshop.turn_seconds_while_open))
}

fn turn_in(shown: ShownQueue, now: Moment, seconds: TurnSeconds) -> Turn? {
  queue = Queue { people: shown.names, began_at: shown.began_at }.at(now, seconds)
  gone = shown.names.size - queue.people.size
  Turn {
    vat: shown.vat,
    holder: try queue.holder(),
    began_at: queue.began_at,
    lasted: now - queue.began_at,
    seconds_left: queue.seconds_left(now, seconds),
    waiting: queue.people.size - 1,
    position: if shown.position is some(ahead) and ahead >= gone { ahead - gone } else { none },
  }
}
