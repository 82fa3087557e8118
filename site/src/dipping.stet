// When Dip takes a press, and what comes of one. Two things show an apprentice a bath unasked: the
// start of their turn, and a dip's answer. Each is a look, and Dip then pauses while they take it
// in.
import widgets/toasts
import ../../share/dye { Dye, Minutes }
import ../../src/cloths { ShownCloth }
import ../../src/dips { Dip }
import ../../src/vats { ShownVat }
import ../../src/workshops { Summary }
import ./cloth_views { as_seen }
import ./looks { Look, looking }
import ./turns { Turn, is_out_of_turn, turn_at }

const time_to_notice = 700ms

// Pauses afresh whenever `news` changes to something. If the news or the bench goes first, the
// pause stops with no `on.end`.
helper pause_for<T: Copy + Owned + Equal>(news: T?, on.begin: T, on.end) {
  pub live is_on = wait.running

  task wait {
    run while news is some(latest)

    on.begin(latest)
    await sleep(time_to_notice)
    on.end()
  }
}

// What came of a press of Dip.
pub type Answer = dipped(drawn: Dye, now: ShownVat) | refused(Look)

// By the time that an answer comes, the bench may have started over after Back, or been left. So it
// waits here until a bench has shown it for a whole pause.
var unread = Map<Text, Answer>()  // by the cloth's id

// This lasts only while the bench shows its vats, since nothing is a look otherwise.
pub helper dipping(
  workshop: Summary,
  cloth: ShownCloth,
  turns: List<Turn>,
  looks: looking,
  look: Look,
) {
  // The answer that's on the screen.
  pub var report: Answer? = none

  // A turn is known by when it began.
  live own_turn = turns.first_where(it => it.is_mine())
  var latest_turn = Moment.epoch()
  var showing_since = Clock.monotonic()

  live turn_pause = pause_for(@own_turn?.began_at, on.begin: show_turn())

  live answer_pause = pause_for(
    @unread.get(cloth.id),
    on.begin: show_answer(value),
    on.end: _ = @unread.swap_remove(cloth.id),
  )

  // Dip is off until their turn has come and its pause is over. An answer's pause leaves it on, and
  // `dip` drops the press.
  pub live is_off = is_out_of_turn(workshop, turn_at(turns, look.now.id)) or @turn_pause.is_on

  pub fn dip(minutes: Minutes) {
    if @answer_pause.is_on { return }

    (seen, cloth_id) = (copy look.seen, copy cloth.id)
    plan = Dip { vat_id: seen.id, revision: seen.revision, minutes }
    @report = none
    answer: Answer = match await Server.dips.make(workshop.id, as_seen(cloth), plan) {
      :dipped(share, now) => :dipped(share, now)
      :refused(now) => :refused(Look { seen, now })
    }

    @unread[cloth_id] = answer
    tell_if_missed(cloth_id, answer)

    // The form looks busy until this returns. The answer's pause begins as that's drawn.
    await next_draw()
    await until not @answer_pause.is_on
  }

  // For a look that they take themselves, by a vat's tab or by "Use the new bath".
  pub fn choose(vat: ShownVat) {
    @report = none
    looks.move_to(vat)
  }

  // Their own top-up is no surprise, unless another change came before it. `sent_with` is the look
  // that they had as they poured, so this can't wipe a refusal that has come since.
  pub fn follow_own_top_up(sent_with: Look, topped_up: ShownVat) {
    seen = sent_with.seen
    if topped_up.id == seen.id and topped_up.revision == seen.revision + 1 { choose(topped_up) }
  }

  fn show_answer(answer: Answer) {
    @report = answer
    match answer {
      :dipped(_, now) => looks.catch_up_with(now)
      :refused(stale) => looks.catch_up_with(stale.now)
    }
  }

  fn show_turn() {
    // A late update can take a turn away and bring it back with another bath, or move its start
    // earlier. That's a look with its own pause, but not a new turn, so a refusal stays.
    own = @own_turn else return
    is_new = own.began_at > @latest_turn
    if is_new { @latest_turn = own.began_at }

    // After Back, the bench may only now hear of a turn that began while it wasn't showing.
    was_showing = own.vat.id == look.now.id and own.lasted < Clock.monotonic() - @showing_since
    if was_showing {
      if is_new { @report = none }
      looks.catch_up_with(own.vat)
    }
  }
}

// A bench that has only started over needs a little longer to have shown it.
action tell_if_missed(cloth_id: Text, answer: Answer) {
  restart if running for cloth_id

  await sleep(time_to_notice * 2)
  if @unread.get(cloth_id) == answer and answer is :refused(stale) {
    toasts.show(describe_refusal(stale), kind: :error, duration: 10s)
  }
}

pub fn describe_refusal(stale: Look) -> Text {
  "Your dip was refused, because {stale.now.name} changed after you looked. {stale.describe_change()} Your cloth is as it was."
}
