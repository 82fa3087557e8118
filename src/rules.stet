// The tests behind `State.rules`, which names each one, and has them in the same groups and order.
// They don't use access.stet, so that a mistake there can't get past them too.
import server/saved_state { Tx }
import ../share/dye { Color, Dye, Minutes, drawn_from }
import ../share/limits { max_apprentices, max_orders, max_vats }
import ../share/queue { Queue }
import ./names { key_of, people_called }
import ./roles { Role }
import ./rows { Apprentice, Cloth, Event, Order, Reservation, Vat, VatAfter }
import ./state { State }

// ## Names

pub fn names_are_own(before: State, after: State, tx: Tx) -> Bool {
  is_foreman(tx) or after.names.all_changes(before.names, (id, _, _) => id == tx.user_id)
}

// Only an admin from the server's settings is already an admin as they get their first name.
pub fn new_names_are_free(before: State, after: State, tx: Tx) -> Bool {
  after.names.all_changes(before.names, (id, was, now) => {
    name = now else return true
    if was is none and id == tx.user_id and tx.role >= Role.admin.rank() { return true }
    key = key_of(name)
    is_kept = was is some(earlier) and key_of(earlier) == key
    not key.is_empty() and (is_kept or people_called(after, name) == 1)
  })
}

// ## Workshops

pub fn closed_workshops_are_fixed(before: State, after: State) -> Bool {
  after.workshops.all_old_rows(before.workshops, workshop => not workshop.is_closed)
    and contents_change_only_where(before, after, id => is_open(before, id))
}

fn is_open(db: State, workshop_id: Str) -> Bool {
  db.workshops.get(workshop_id)?.is_closed == false
}

pub fn removed_players_change_nothing(before: State, after: State, tx: Tx) -> Bool {
  after.workshops.all_changes(before.workshops, (id, _, _) => not is_shut_out(before, tx, id))
    and contents_change_only_where(before, after, id => not is_shut_out(before, tx, id))
}

// Nobody is shut out of a workshop that's only now being opened.
fn is_shut_out(before: State, tx: Tx, workshop_id: Str) -> Bool {
  before.workshops.has(workshop_id)
    and is_removed(before.apprentices.get((workshop_id, tx.user_id)))
}

// Whether each row that changed is in a workshop whose id passes `test`. That leaves out the
// workshops' own rows.
fn contents_change_only_where(before: State, after: State, test: fn(Str) -> Bool) -> Bool {
  after.vats.all_changes(before.vats, (key, _, _) => test(key.0))
    and after.orders.all_changes(before.orders, (key, _, _) => test(key.0))
    and after.apprentices.all_changes(before.apprentices, (key, _, _) => test(key.0))
    and after.cloths.all_changes(before.cloths, (key, _, _) => test(key.0))
    and after.logbook.all_changes(before.logbook, (key, _, _) => test(key.0))
    and after.queues.all_changes(before.queues, (key, _, _) => test(key.0))
    and after.reservations.all_changes(before.reservations, (key, _, _) => test(key.0))
}

pub fn foremen_open_workshops(before: State, after: State, tx: Tx) -> Bool {
  after.workshops.all_new_values(
    before.workshops,
    workshop => workshop.foreman_id,
    id => id == tx.user_id and is_foreman(tx),
  )
}

// An apprentice may change a vat that's there, which the rules about dye then keep honest.
pub fn foreman_runs_workshop(before: State, after: State, tx: Tx) -> Bool {
  after.workshops.all_changes(before.workshops, (id, was, _) => was is none or runs(before, tx, id))
    and after.vats.all_changes(before.vats, (key, was, _) => {
      runs(after, tx, key.0) or (was is not none and before.apprentices.has((key.0, tx.user_id)))
    })
    and after.orders.all_changes(before.orders, (key, _, _) => runs(after, tx, key.0))
}

// If `stocked` could go down, dye could leave a vat with nothing counted as drained.
pub fn workshops_keep_their_past(before: State, after: State) -> Bool {
  after.workshops.all_changes(before.workshops, (_, was, now) => {
    earlier = was else return true
    later = now else return false
    later.foreman_id == earlier.foreman_id
      and later.turn_seconds == earlier.turn_seconds
      and earlier.stocked.fits_in(later.stocked)
      and earlier.drained.fits_in(later.drained)
  })
}

pub fn workshops_have_room(before: State, after: State) -> Bool {
  after.vats.all_changes(
    before.vats,
    (key, was, _) => was is not none or after.vats.count_under(key.0) <= max_vats,
  )
    and after.orders.all_changes(
      before.orders,
      (key, was, _) => was is not none or after.orders.count_under(key.0) <= max_orders,
    )
    and after.apprentices.all_changes(before.apprentices, (key, was, now) => {
      takes_place = was?.is_removed != false and now?.is_removed == false
      not takes_place or after.places_taken(key.0) <= max_apprentices
    })
}

// ## Orders

pub fn orders_keep_their_terms(before: State, after: State) -> Bool {
  after.orders.all_changes(before.orders, (_, was, now) => {
    posted = was else return true
    later = now else return false
    later == Order { ..posted, is_withdrawn: true }
      or (not posted.is_withdrawn and later == Order { ..posted, wanted: later.wanted })
  })
}

pub fn orders_need_dye(before: State, after: State) -> Bool {
  after.orders.all_new_values(
    before.orders,
    order => order.shade,
    shade => shade.judge(Dye {}) != :matches,
  )
}

pub fn new_totals_keep_room(before: State, after: State) -> Bool {
  after.orders.all_changes(before.orders, (key, was, now) => {
    later = now else return true
    not has_new_total(was, now)
      or after.cloths_accepted(key.0, key.1) + after.cloths_reserved(key.0, key.1) <= later.wanted
  })
}

// Coins aren't saved, but are counted from the accepted cloths and their orders' pay.
pub fn new_totals_move_nothing(before: State, after: State) -> Bool {
  if after.orders.all_changes(before.orders, (_, was, now) => not has_new_total(was, now)) {
    return true
  }

  after.workshops.all_changes(before.workshops, (_, _, _) => false)
    and after.vats.all_changes(before.vats, (_, _, _) => false)
    and after.apprentices.all_changes(before.apprentices, (_, _, _) => false)
    and after.cloths.all_changes(before.cloths, (_, _, _) => false)
    and after.reservations.all_changes(before.reservations, (_, _, _) => false)
}

fn has_new_total(was: Order?, now: Order?) -> Bool {
  was is not none and was?.wanted != now?.wanted
}

// ## Apprentices

pub fn allowances_are_own(before: State, after: State, tx: Tx) -> Bool {
  after.apprentices.all_changes(before.apprentices, (key, was, now) => {
    later = now else return false
    earlier = was else return key.1 == tx.user_id and not runs(before, tx, key.0)
    earlier.poured == later.poured or (key.1 == tx.user_id and earlier.poured.fits_in(later.poured))
  })
}

// An allowance could be broken by spending more, or by lowering it.
pub fn allowances_are_kept(before: State, after: State) -> Bool {
  dye_is_within = after.apprentices.all_changes(before.apprentices, (key, was, now) => {
    apprentice = now else return true
    if was?.poured == apprentice.poured { return true }
    workshop = after.workshops.get(key.0) else return false
    apprentice.poured.fits_in(Dye.of_each(workshop.allowance.dye))
  })

  cloth_is_within = after.cloths.all_changes(before.cloths, (key, was, now) => {
    if was is not none { return true }
    cloth = now else return true
    workshop = after.workshops.get(key.0) else return false
    after.cloths_taken(key.0, cloth.owner_id) <= workshop.allowance.cloths
  })

  dye_is_within
    and cloth_is_within
    and after.workshops.all_changes(before.workshops, (_, was, now) => {
      earlier = was else return true
      later = now else return false
      earlier.allowance.dye <= later.allowance.dye
        and earlier.allowance.cloths <= later.allowance.cloths
    })
}

// One who joined before this rule keeps their place.
pub fn openers_never_join(before: State, after: State) -> Bool {
  after.apprentices.all_changes(before.apprentices, (key, was, _) => {
    was is not none or after.workshops.get(key.0)?.foreman_id != key.1
  })
}

pub fn foreman_removes_players(before: State, after: State, tx: Tx) -> Bool {
  after.apprentices.all_changes(before.apprentices, (key, was, now) => {
    is_removed(was) == is_removed(now) or runs(before, tx, key.0)
  })
}

// The workshop's own row has the allowance, and what was stocked and drained.
pub fn removals_move_nothing(before: State, after: State) -> Bool {
  is_no_removal = after.apprentices.all_changes(
    before.apprentices,
    (_, was, now) => is_removed(was) == is_removed(now),
  )
  if is_no_removal { return true }

  after.apprentices.all_changes(before.apprentices, (_, was, now) => was?.poured == now?.poured)
    and after.workshops.all_changes(before.workshops, (_, _, _) => false)
    and after.vats.all_changes(before.vats, (_, _, _) => false)
    and after.cloths.all_changes(before.cloths, (_, _, _) => false)
}

// ## Cloths

pub fn cloths_are_own(before: State, after: State, tx: Tx) -> Bool {
  after.cloths.all_changes(before.cloths, (key, was, now) => {
    cloth = now else return false
    earlier =
      was else return cloth.owner_id == tx.user_id and before.apprentices.has((key.0, tx.user_id))
    earlier.owner_id == tx.user_id and cloth.owner_id == tx.user_id
  })
}

pub fn cloths_never_lighten(before: State, after: State) -> Bool {
  after.cloths.all_changes(before.cloths, (_, was, now) => {
    earlier = was else return true
    later = now else return false
    earlier.dye.fits_in(later.dye)
  })
}

pub fn finished_cloths_are_fixed(before: State, after: State) -> Bool {
  after.cloths.all_old_rows(before.cloths, cloth => cloth.stage == :in_hand)
}

pub fn accepted_cloths_match(before: State, after: State) -> Bool {
  after.cloths.all_changes(before.cloths, (key, _, now) => {
    cloth = now else return true
    if cloth.stage != :accepted { return true }
    order = after.orders.get((key.0, cloth.order_id)) else return false
    order.shade.judge(cloth.dye) == :matches
      and not order.is_withdrawn
      and after.cloths_accepted(key.0, cloth.order_id) <= order.wanted
  })
}

// ## Vats, and where their dye goes

// The bench relies on the step being one, to tell its own top-up from someone else's change.
pub fn revisions_go_up(before: State, after: State) -> Bool {
  after.vats.all_changes(before.vats, (_, was, now) => {
    later = now else return false
    earlier = was else return later.revision == 1
    i128(later.revision) - 1 == i128(earlier.revision)
      and later.name == earlier.name
      and later.heat == earlier.heat
  })
}

pub fn vats_are_signed(before: State, after: State, tx: Tx) -> Bool {
  after.vats.all_changes(before.vats, (_, _, now) => now?.changed_by == tx.user_id)
}

pub fn cloths_gain_what_vats_lose(before: State, after: State) -> Bool {
  after.cloths.all_changes(before.cloths, (key, was, now) => {
    gain = rise(dye_in(was), dye_in(now)) else return false
    if gain.is_empty() { return true }
    is_the_only_one = after.cloths.all_changes(before.cloths, (other, _, _) => other == key)
    is_the_only_one and a_vat_lost(before, after, key.0, gain)
  })
}

fn a_vat_lost(before: State, after: State, workshop_id: Str, amount: Dye) -> Bool {
  any_vat_change(before, after, workshop_id, (was, later) => {
    was is some(earlier) and differs_by(later.bath, earlier.bath, amount)
  })
}

// With two baths in one change, dye could pass between them under cover of a fair move.
pub fn baths_change_by_one_move(before: State, after: State, tx: Tx) -> Bool {
  after.vats.all_changes(before.vats, (key, was, now) => {
    earlier = was else return true
    later = now else return false
    is_top_up =
      rise(earlier.bath, later.bath) is some(gain) and has_poured(before, after, tx, key.0, gain)
    is_dip =
      rise(later.bath, earlier.bath) is some(loss) and a_cloth_gained(before, after, key.0, loss)
    is_the_only_one = after.vats.all_changes(before.vats, (other, _, _) => other == key)
    is_the_only_one
      and (is_top_up or is_dip or is_replacement(before, after, tx, key.0, earlier, later))
  })
}

fn a_cloth_gained(before: State, after: State, workshop_id: Str, amount: Dye) -> Bool {
  any_cloth_change(
    before,
    after,
    workshop_id,
    (was, later) => differs_by(dye_in(was), later.dye, amount),
  )
}

pub fn only_baths_are_drained(before: State, after: State, tx: Tx) -> Bool {
  after.workshops.all_changes(before.workshops, (id, was, now) => {
    if now?.drained == (was?.drained else Dye {}) { return true }
    any_vat_change(before, after, id, (emptied, refilled) => {
      emptied is some(vat) and is_replacement(before, after, tx, id, vat, refilled)
    })
  })
}

fn has_poured(before: State, after: State, tx: Tx, workshop_id: Str, amount: Dye) -> Bool {
  earlier = before.apprentices.get((workshop_id, tx.user_id)) else return false
  later = after.apprentices.get((workshop_id, tx.user_id)) else return false
  differs_by(earlier.poured, later.poured, amount)
}

fn is_replacement(
  before: State,
  after: State,
  tx: Tx,
  workshop_id: Str,
  emptied: Vat,
  refilled: Vat,
) -> Bool {
  earlier = before.workshops.get(workshop_id) else return false
  later = after.workshops.get(workshop_id) else return false
  runs(before, tx, workshop_id)
    and differs_by(earlier.drained, later.drained, emptied.bath)
    and differs_by(earlier.stocked, later.stocked, refilled.bath)
}

// What was added to `less` to make `more`. It's none if any color went down.
fn rise(less: Dye, more: Dye) -> Dye? {
  if less.fits_in(more) { more.minus(less) } else { none }
}

// ## The logbook

pub fn logbook_only_grows(before: State, after: State, tx: Tx) -> Bool {
  after.logbook.all_changes(
    before.logbook,
    (_, was, now) => was is none
      and now is some(entry)
      and entry.person_id == tx.user_id
      and entry.at == tx.now,
  )
}

pub fn changes_are_logged(before: State, after: State, tx: Tx) -> Bool {
  after.vats.all_changes(before.vats, (key, was, now) => {
    later = now else return false
    earlier =
      was else return any_new_entry(before, after, key.0, event => tells_of_set_up(event, later))
    any_new_entry(
      before,
      after,
      key.0,
      event => tells_of_move(before, after, tx, key.0, event, earlier, later),
    )
  })
    and after.cloths.all_changes(before.cloths, (key, _, now) => {
      cloth = now else return false
      cloth.stage != :accepted
        or any_new_entry(before, after, key.0, event => tells_of_cloth(after, key.0, event, cloth))
    })
}

pub fn entries_are_true(before: State, after: State, tx: Tx) -> Bool {
  after.logbook.all_changes(before.logbook, (key, _, now) => {
    event = now?.event else return false
    id = key.0
    match event {
      :changed_vat(_, :set_up) =>
        any_vat_change(before, after, id, (was, vat) => was is none and tells_of_set_up(event, vat))
      :changed_vat(_, _) => any_vat_change(before, after, id, (was, later) => {
        was is some(earlier) and tells_of_move(before, after, tx, id, event, earlier, later)
      })
      :handed_in(_, _, _) =>
        any_cloth_change(before, after, id, (_, cloth) => tells_of_cloth(after, id, event, cloth))
    }
  })
}

// Each change to a vat adds one to its revision.
pub fn nothing_is_logged_twice(before: State, after: State) -> Bool {
  baths_changed = after.vats.total_change(before.vats, vat => vat.revision)
  handed_in =
    after.cloths.total_change(before.cloths, it => if it.stage == :accepted { 1 } else { 0 })
  after.logbook.total_change(before.logbook, _ => 1) == baths_changed + handed_in
}

// Only a dip's entry has its minutes. What it drew and what it left make up the bath that it found.
pub fn dips_draw_their_share(before: State, after: State) -> Bool {
  after.logbook.all_changes(before.logbook, (_, _, now) => {
    some(:changed_vat(left, :dipped(minutes, drawn))) = now?.event else return true
    Minutes.of(minutes) is some(time)
      and drawn == drawn_from(left.bath.plus(drawn), left.heat, time)
  })
}

fn any_new_entry(before: State, after: State, workshop_id: Str, test: fn(Event) -> Bool) -> Bool {
  not after.logbook.all_changes(before.logbook, (key, _, now) => {
    not (key.0 == workshop_id and now is some(entry) and test(entry.event))
  })
}

fn describes(left: VatAfter, vat: Vat) -> Bool {
  left.name == vat.name and left.heat == vat.heat and left.bath == vat.bath
}

pub fn tells_of_set_up(event: Event, vat: Vat) -> Bool {
  event is :changed_vat(left, :set_up) and describes(left, vat)
}

fn tells_of_move(
  before: State,
  after: State,
  tx: Tx,
  workshop_id: Str,
  event: Event,
  earlier: Vat,
  later: Vat,
) -> Bool {
  :changed_vat(left, change) = event else return false
  describes(left, later) and match change {
    :set_up => false
    :poured(dye) =>
      differs_by(earlier.bath, later.bath, dye) and has_poured(before, after, tx, workshop_id, dye)
    // When an apprentice weakens a bath, `baths_change_by_one_move` has a cloth gain the dye.
    :dipped(_, drawn) => differs_by(later.bath, earlier.bath, drawn)
      and before.apprentices.has((workshop_id, tx.user_id))
    :replaced(drained) =>
      drained == earlier.bath and is_replacement(before, after, tx, workshop_id, earlier, later)
  }
}

fn tells_of_cloth(db: State, workshop_id: Str, event: Event, cloth: Cloth) -> Bool {
  order = db.orders.get((workshop_id, cloth.order_id)) else return false
  cloth.stage == :accepted and event == :handed_in(order.name, cloth.dye, order.pay)
}

// ## Turns

pub fn vats_change_in_turn(before: State, after: State, tx: Tx) -> Bool {
  after.vats.all_changes(before.vats, (key, _, _) => {
    not before.takes_turns(key.0)
      or runs(after, tx, key.0)
      or before.queue_at(key, tx.now).people.first() == tx.user_id
  })
}

// Both queues are read at the time of the change, so a turn that has run out is in neither.
pub fn queues_keep_their_order(before: State, after: State, tx: Tx) -> Bool {
  after.queues.all_changes(before.queues, (key, _, _) => {
    if not before.takes_turns(key.0) { return false }
    (earlier, later) = (before.queue_at(key, tx.now), after.queue_at(key, tx.now))
    if runs(before, tx, key.0) {
      return later == earlier or earlier.people.any(id => {
        is_removed(after.apprentices.get((key.0, id))) and has_left(id, earlier, later, tx.now)
      })
    }

    before.apprentices.has((key.0, tx.user_id))
      and (has_joined(tx.user_id, earlier, later, tx.now)
        or has_left(tx.user_id, earlier, later, tx.now))
  })
}

fn has_joined(person_id: Str, earlier: Queue, later: Queue, now: Moment) -> Bool {
  not earlier.people.has(person_id)
    and later.people == earlier.people + [Text(person_id)]
    and later.began_at == if earlier.people.is_empty() { now } else { earlier.began_at }
}

fn has_left(person_id: Str, earlier: Queue, later: Queue, now: Moment) -> Bool {
  began_at = if earlier.people.first() == person_id { now } else { earlier.began_at }
  later.people == earlier.people.filter(id => id != person_id)
    and (later.people.is_empty() or later.began_at == began_at)
}

// ## Reservations

pub fn reservations_are_own(before: State, after: State, tx: Tx) -> Bool {
  after.reservations.all_changes(before.reservations, (key, _, now) => {
    key.1 == tx.user_id
      or (now is none and runs(before, tx, key.0) and is_removed(after.apprentices.get(key)))
  })
}

pub fn reservations_have_room(before: State, after: State) -> Bool {
  after.reservations.all_changes(before.reservations, (key, was, now) => {
    order_id = now?.order_id else return true
    if was?.order_id == order_id { return true }
    order = after.orders.get((key.0, order_id)) else return false
    after.takes_turns(key.0)
      and after.cloths_accepted(key.0, order_id) + after.cloths_reserved(key.0, order_id)
        <= order.wanted
  })
}

pub fn cloths_need_reservations(before: State, after: State) -> Bool {
  after.cloths.all_changes(before.cloths, (key, was, now) => {
    cloth = now else return true
    is_used = cloth.stage == :accepted or cloth.dye != dye_in(was)
    not (is_used and before.takes_turns(key.0))
      or before.reservations.get((key.0, cloth.owner_id))
        == Reservation { cloth_id: key.1, order_id: cloth.order_id }
  })
}

pub fn one_cloth_is_in_hand(before: State, after: State) -> Bool {
  after.cloths.all_changes(before.cloths, (key, was, now) => {
    cloth = now else return true
    was is not none
      or not after.takes_turns(key.0)
      or after.cloths_in_hand(key.0, cloth.owner_id) <= 1
  })
}

// ## Invariants

pub fn dye_is_conserved(before: State, after: State) -> Bool {
  is_conserved(before, after, :red)
    and is_conserved(before, after, :yellow)
    and is_conserved(before, after, :blue)
}

// What came in has gone up by just as much as what's accounted for.
fn is_conserved(before: State, after: State, color: Color) -> Bool {
  stocked = after.workshops.total_change(before.workshops, it => it.stocked.units(color))
  poured = after.apprentices.total_change(before.apprentices, it => it.poured.units(color))
  in_vats = after.vats.total_change(before.vats, it => it.bath.units(color))
  in_cloth = after.cloths.total_change(before.cloths, it => it.dye.units(color))
  drained = after.workshops.total_change(before.workshops, it => it.drained.units(color))
  stocked + poured == in_vats + in_cloth + drained
}

// One cloth without its order would break the drying line for everyone. Orders are never removed.
pub fn cloths_have_orders(before: State, after: State) -> Bool {
  after.cloths.all_changes(before.cloths, (key, was, now) => {
    cloth = now else return true
    was?.order_id == cloth.order_id or after.orders.has((key.0, cloth.order_id))
  })
}

// ## What several groups use

fn is_foreman(tx: Tx) -> Bool { tx.role >= Role.foreman.rank() }

fn runs(db: State, tx: Tx, workshop_id: Str) -> Bool {
  workshop = db.workshops.get(workshop_id) else return false
  if db.apprentices.has((workshop_id, tx.user_id)) { return false }
  tx.role >= Role.admin.rank() or (is_foreman(tx) and workshop.foreman_id == tx.user_id)
}

fn is_removed(apprentice: Apprentice?) -> Bool { apprentice?.is_removed == true }

// Whether `more` is `less` with just `difference` added.
fn differs_by(less: Dye, more: Dye, difference: Dye) -> Bool {
  more.red - less.red == difference.red
    and more.yellow - less.yellow == difference.yellow
    and more.blue - less.blue == difference.blue
}

fn dye_in(cloth: Cloth?) -> Dye { cloth?.dye else Dye {} }

// Whether a vat in this workshop was added or edited in a way that passes `test`.
fn any_vat_change(
  before: State,
  after: State,
  workshop_id: Str,
  test: fn(Vat?, Vat) -> Bool,
) -> Bool {
  not after.vats.all_changes(before.vats, (key, was, now) => {
    not (key.0 == workshop_id and now is some(later) and test(was, later))
  })
}

fn any_cloth_change(
  before: State,
  after: State,
  workshop_id: Str,
  test: fn(Cloth?, Cloth) -> Bool,
) -> Bool {
  not after.cloths.all_changes(before.cloths, (key, was, now) => {
    not (key.0 == workshop_id and now is some(later) and test(was, later))
  })
}
