// Which bath a dip is sent with. The server can't tell what an apprentice has seen, so the bench
// keeps the chosen vat as it was when they last looked at it, and sends that. A change that arrives
// just before the press then can't be taken for one that they've seen.
import router
import ../../share/dye { Dye }
import ../../src/cloths { ShownCloth }
import ../../src/queues { ShownQueue }
import ../../src/vats { ShownVat }

// A vat as the apprentice looked at it, and as it is now.
pub data Look { seen: ShownVat, now: ShownVat }

pub fn Look.is_stale(self) -> Bool { @now.revision != @seen.revision }

pub fn Look.describe_change(self) -> Text {
  "It had {@seen.bath.in_words()}, and {@now.changed_by} has left it with {@now.bath.in_words()}."
}

// Back shows the baths that were left, and then starts the screen over with the fresh ones. This
// outlasts that, so that it can't count as a look, or undo a choice.
var last_looks = Map<Text, ShownVat>()  // by the cloth's id

// This lasts as long as a cloth's bench, even while that shows no vats.
pub helper looking(cloth: ShownCloth, vats: List<ShownVat>, queues: List<ShownQueue>) {
  var seen = first_look(cloth, vats, queues)

  // The last look at the chosen vat. It's none if the workshop has no vat.
  pub live look: Look? = @seen.map(vat => Look { seen: vat, now: latest(vats, vat) })

  task remember_first_look {
    if @seen is some(first) { @last_looks[cloth.id] = first }
  }

  // A look is remembered at once, since the screen may start over before it's next drawn.
  pub fn move_to(chosen: ShownVat) {
    @seen = chosen
    @last_looks[cloth.id] = chosen
  }

  // Following the notice of a turn is only a look if it leads to another vat.
  pub fn go_to(queued_for: ShownVat) {
    if @seen?.id != queued_for.id { move_to(queued_for) }
  }

  // For a bath that they're shown unasked, by a dip's answer or the start of their turn. By the
  // time that it comes, they may have chosen their next vat, or seen a later bath.
  pub fn catch_up_with(shown: ShownVat) {
    if @seen is some(was) and was.id == shown.id and was.revision <= shown.revision {
      move_to(shown)
    }
  }
}

fn first_look(cloth: ShownCloth, vats: [ShownVat], queues: [ShownQueue]) -> ShownVat? {
  if router.arrival == :back_forward and @last_looks.get(cloth.id) is some(seen) { return seen }
  if queues.first_where(it => it.position is not none) is some(own) { return own.vat }
  likeliest_vat(vats, cloth.order.shade.lacking(cloth.dye))
}

// The vat whose bath leans most toward what a cloth lacks.
fn likeliest_vat(vats: [ShownVat], lacking: Dye) -> ShownVat? {
  vats.max_by(vat => {
    overlap = dye.Color.all.sum(color => vat.bath.units(color) * lacking.units(color))
    overlap / (vat.bath.total() + 1)
  })
}

// A refusal can bring a newer bath than the list has, if the page has fallen behind.
fn latest(vats: [ShownVat], seen: ShownVat) -> ShownVat {
  vats.first_where(vat => vat.id == seen.id and vat.revision > seen.revision) else seen
}
