// What the server saves, and the rules that it follows. Rows are held in memory, and each change is
// synced to a log on disk before the reply is sent.
import server/members
import server/saved_state
import server/store
import ../share/queue { Queue, TurnSeconds }
import ./balance
import ./names { NameIndexes, UserName }
import ./promises
import ./roles { Role }
import ./rows {
  Apprentice, ApprenticeIndexes, Cloth, ClothIndexes, Entry, Order, Reservation, ReservationIndexes,
  Vat, Workshop,
}
import ./rules

// Everyone who is signed in may see all of these rows, so none is private.
pub type State {
  // By user id. Show these to others, by `names.name_of`, and not email addresses.
  pub names: store.Table<Text, UserName, store.InMemory, NameIndexes> = store.Table(),
  pub workshops: store.Table<Text, Workshop> = store.Table(),  // by id

  // These are keyed by their workshop's id and their own. An apprentice's is their user id.
  pub vats: store.Table<(Text, Text), Vat> = store.Table(),
  pub orders: store.Table<(Text, Text), Order> = store.Table(),
  pub apprentices: store.Table<(Text, Text), Apprentice, store.InMemory, ApprenticeIndexes> =
    store.Table(),
  pub cloths: store.Table<(Text, Text), Cloth, store.InMemory, ClothIndexes> = store.Table(),
  pub logbook: store.Table<(Text, Text), Entry> = store.Table(),

  // By workshop and vat. A row may still list people whose time is up, so read it by `queue_at`.
  pub queues: store.Table<(Text, Text), Queue> = store.Table(),

  // By workshop and apprentice. A row counts for nothing once its order is withdrawn.
  pub reservations: store.Table<(Text, Text), Reservation, store.InMemory, ReservationIndexes> =
    store.Table(),
}

pub State is store.Tables

pub fn State.turn_seconds(self, workshop_id: Str) -> TurnSeconds? {
  @workshops.get(workshop_id)?.turn_seconds
}

pub fn State.takes_turns(self, workshop_id: Str) -> Bool { @turn_seconds(workshop_id) is not none }

// The user ids of those who are in a vat's queue at this time.
pub fn State.queue_at(self, key: (Text, Text), now: Moment) -> Queue {
  seconds = @turn_seconds(key.0) else return Queue {}
  @queues.get(key)?.at(now, seconds) else Queue {}
}

// The rules and the mutations both use these counts, so only their claims would notice a
// mistake in an index. The store stops counting at 2^50.
pub fn State.cloths_taken(self, workshop_id: Str, user_id: Str) -> Int {
  spec theirs =
    @cloths.contents().filter((key, cloth) => key.0 == workshop_id and cloth.owner_id == user_id)
  claim result == min(theirs.size(), 1 << 50)

  @cloths.count_by(it => it.owner, (workshop_id, user_id))
}

pub fn State.cloths_accepted(self, workshop_id: Str, order_id: Str) -> Int {
  spec accepted = @cloths.contents().filter(
    (key, cloth) => key.0 == workshop_id and cloth.order_id == order_id and cloth.stage == :accepted
  )
  claim result == min(accepted.size(), 1 << 50)
  claim result == min(promises.accepted(@cloths, workshop_id, order_id), 1 << 50)

  proof promises.counts_agree(
    @cloths.contents(),
    @cloths.entries(),
    (key, cloth) => key.0 == workshop_id
      and cloth.order_id == order_id
      and cloth.stage == :accepted,
  )
  @cloths.count_by(it => it.accepted, (workshop_id, order_id))
}

pub fn State.cloths_in_hand(self, workshop_id: Str, user_id: Str) -> Int {
  spec in_hand = @cloths.contents().filter(
    (key, cloth) => key.0 == workshop_id and cloth.owner_id == user_id and cloth.stage == :in_hand
  )
  claim result == min(in_hand.size(), 1 << 50)

  @cloths.count_by(it => it.in_hand, (workshop_id, user_id))
}

pub fn State.cloths_reserved(self, workshop_id: Str, order_id: Str) -> Int {
  spec reserved =
    @reservations.contents().filter((key, it) => key.0 == workshop_id and it.order_id == order_id)
  claim result == min(reserved.size(), 1 << 50)
  claim result == min(promises.reserved(@reservations, workshop_id, order_id), 1 << 50)

  proof promises.counts_agree(
    @reservations.contents(),
    @reservations.entries(),
    (key, it) => key.0 == workshop_id and it.order_id == order_id,
  )
  @reservations.count_by(it => it.order, (workshop_id, order_id))
}

pub fn State.places_taken(self, workshop_id: Str) -> Int {
  spec playing =
    @apprentices.contents().filter((key, it) => key.0 == workshop_id and not it.is_removed)
  claim result == min(playing.size(), 1 << 50)

  @apprentices.count_by(it => it.playing, workshop_id)
}

pub const database = saved_state.Database<State>.new()

// Users sign in with an email address that they've shown is theirs. Their session is in a cookie.
pub const store_options: saved_state.Options = saved_state.Options {
  members: members.Options {
    token_transport: :cookie,
    names: :confirmed_emails,
    // So that an admin who leaves can be removed by another. Any admin can then demote or disable
    // the rest.
    top_role: Role.admin.rank(),
  },
}

pub State is saved_state.Stored {
  keeps_members = true
  keeps_jobs = true
  staff_role = Role.foreman.rank()  // The lowest rank for an export that takes `Staff`.

  // This runs after every change, whichever mutation, job or sign-up made it. If a rule is broken,
  // nothing is saved. Each `proved require` has the prover show that no mutation can break it.
  // Only the first rule that's broken is reported, so moving one can change what state.tests sees.
  fn rules(before: State, after: State, edit tx: saved_state.Tx) {
    // A new table won't compile until it's listed here, so that it can't be left without a rule.
    State {
      names: _,
      workshops: _,
      vats: _,
      orders: _,
      apprentices: _,
      cloths: _,
      logbook: _,
      queues: _,
      reservations: _,
    } = after

    // ## Names

    tx.guard_rule(
      "only a foreman can set someone else's name",
      rules.names_are_own(before, after, tx),
    )

    new_names_are_free = tx.keeps_rule(
      "nobody is given a name that's taken, or that can't be seen",
      rules.new_names_are_free(before, after, tx),
    )
    proved require new_names_are_free

    // ## Workshops

    closed_workshops_are_fixed = tx.keeps_rule(
      "nothing changes in a closed workshop",
      rules.closed_workshops_are_fixed(before, after),
    )
    proved require closed_workshops_are_fixed

    removed_players_change_nothing = tx.keeps_rule(
      "someone who has been removed changes nothing in that workshop",
      rules.removed_players_change_nothing(before, after, tx),
    )
    proved require removed_players_change_nothing

    foremen_open_workshops = tx.keeps_rule(
      "only a foreman opens a workshop, and in their own name",
      rules.foremen_open_workshops(before, after, tx),
    )
    proved require foremen_open_workshops

    foreman_runs_workshop = tx.keeps_rule(
      "only its foreman runs a workshop",
      rules.foreman_runs_workshop(before, after, tx),
    )
    proved require foreman_runs_workshop

    workshops_keep_their_past = tx.keeps_rule(
      "a workshop keeps its foreman and its turns, and what was stocked or drained stays counted",
      rules.workshops_keep_their_past(before, after),
    )
    proved require workshops_keep_their_past

    workshops_have_room = tx.keeps_rule(
      "a workshop has only so many vats, orders and apprentices",
      rules.workshops_have_room(before, after),
    )
    proved require workshops_have_room

    // ## Orders

    orders_keep_their_terms = tx.keeps_rule(
      "an order's terms never change, apart from how many it wants until it's withdrawn",
      rules.orders_keep_their_terms(before, after),
    )
    proved require orders_keep_their_terms

    orders_need_dye =
      tx.keeps_rule("no order pays for undyed cloth", rules.orders_need_dye(before, after))
    proved require orders_need_dye

    new_totals_keep_room = tx.keeps_rule(
      "an order isn't lowered below its accepted and reserved cloths",
      rules.new_totals_keep_room(before, after),
    )
    proved require new_totals_keep_room

    new_totals_move_nothing = tx.keeps_rule(
      "changing how many an order wants changes no dye, coins or reservation",
      rules.new_totals_move_nothing(before, after),
    )
    proved require new_totals_move_nothing

    // ## Apprentices

    allowances_are_own = tx.keeps_rule(
      "only I spend my allowance, and I don't get it back",
      rules.allowances_are_own(before, after, tx),
    )
    proved require allowances_are_own

    allowances_are_kept = tx.keeps_rule(
      "nobody uses more than their allowance",
      rules.allowances_are_kept(before, after),
    )
    proved require allowances_are_kept

    openers_never_join = tx.keeps_rule(
      "whoever opened a workshop never joins it",
      rules.openers_never_join(before, after),
    )
    proved require openers_never_join

    foreman_removes_players = tx.keeps_rule(
      "only whoever runs a workshop removes someone or lets them back",
      rules.foreman_removes_players(before, after, tx),
    )
    proved require foreman_removes_players

    removals_move_nothing = tx.keeps_rule(
      "removing someone or letting them back moves no dye, and changes no allowance",
      rules.removals_move_nothing(before, after),
    )
    proved require removals_move_nothing

    // ## Cloths

    cloths_are_own =
      tx.keeps_rule("only its owner touches a cloth", rules.cloths_are_own(before, after, tx))
    proved require cloths_are_own

    cloths_never_lighten =
      tx.keeps_rule("a cloth never gets lighter", rules.cloths_never_lighten(before, after))
    proved require cloths_never_lighten

    finished_cloths_are_fixed = tx.keeps_rule(
      "a cloth that's handed in or scrapped stays as it is",
      rules.finished_cloths_are_fixed(before, after),
    )
    proved require finished_cloths_are_fixed

    accepted_cloths_match = tx.keeps_rule(
      "a cloth is only accepted if it matches an order that wants it",
      rules.accepted_cloths_match(before, after),
    )
    proved require accepted_cloths_match

    // ## Vats, and where their dye goes

    revisions_go_up = tx.keeps_rule(
      "a vat's revision goes up by one at each change, and it keeps its name and heat",
      rules.revisions_go_up(before, after),
    )
    proved require revisions_go_up

    vats_are_signed =
      tx.keeps_rule("a vat names whoever changed it last", rules.vats_are_signed(before, after, tx))
    proved require vats_are_signed

    cloths_gain_what_vats_lose = tx.keeps_rule(
      "a cloth gains exactly what its vat loses",
      rules.cloths_gain_what_vats_lose(before, after),
    )
    proved require cloths_gain_what_vats_lose

    baths_change_by_one_move = tx.keeps_rule(
      "a bath only changes by one top-up, dip or replacement",
      rules.baths_change_by_one_move(before, after, tx),
    )
    proved require baths_change_by_one_move

    only_baths_are_drained = tx.keeps_rule(
      "dye only counts as drained when its bath is replaced",
      rules.only_baths_are_drained(before, after, tx),
    )
    proved require only_baths_are_drained

    // ## The logbook

    logbook_only_grows = tx.keeps_rule(
      "the logbook is only added to, each in their own name and at that time",
      rules.logbook_only_grows(before, after, tx),
    )
    proved require logbook_only_grows

    changes_are_logged = tx.keeps_rule(
      "each change to a bath, and each cloth handed in, has its entry",
      rules.changes_are_logged(before, after, tx),
    )
    proved require changes_are_logged

    entries_are_true = tx.keeps_rule(
      "each entry tells of something that happened",
      rules.entries_are_true(before, after, tx),
    )
    proved require entries_are_true

    nothing_is_logged_twice =
      tx.keeps_rule("nothing is logged twice", rules.nothing_is_logged_twice(before, after))
    proved require nothing_is_logged_twice

    dips_draw_their_share =
      tx.keeps_rule("a dip draws its share", rules.dips_draw_their_share(before, after))
    proved require dips_draw_their_share

    // ## Turns

    vats_change_in_turn = tx.keeps_rule(
      "no apprentice changes a vat out of turn",
      rules.vats_change_in_turn(before, after, tx),
    )
    proved require vats_change_in_turn

    queues_keep_their_order = tx.keeps_rule(
      "a queue only changes by my joining its back, my leaving, or a removal",
      rules.queues_keep_their_order(before, after, tx),
    )
    proved require queues_keep_their_order

    // ## Reservations

    reservations_are_own = tx.keeps_rule(
      "only I change my reservation, unless I'm removed",
      rules.reservations_are_own(before, after, tx),
    )
    proved require reservations_are_own

    reservations_have_room = tx.keeps_rule(
      "a reservation is only made where an order has room",
      rules.reservations_have_room(before, after),
    )
    proved require reservations_have_room

    cloths_need_reservations = tx.keeps_rule(
      "where turns are taken, only a reserved cloth is dipped or handed in",
      rules.cloths_need_reservations(before, after),
    )
    proved require cloths_need_reservations

    one_cloth_is_in_hand = tx.keeps_rule(
      "where turns are taken, I have one cloth in hand at most",
      rules.one_cloth_is_in_hand(before, after),
    )
    proved require one_cloth_is_in_hand

    // ## A workshop as a whole

    // These are only proved, since testing them would add up a whole workshop at each change.
    if not tx.skips_proof {
      proved require balance.is_kept(before, after)
      proved require if promises.are_kept(before) { promises.are_kept(after) }
    }
  }

  // These hold for all the rows, so a new release also tests them on the data that it starts with.
  fn invariants(before: State, after: State, edit checks: saved_state.Checks) {
    dye_is_conserved =
      checks.keeps_rule("no dye is lost or made", rules.dye_is_conserved(before, after))
    proved require dye_is_conserved

    cloths_have_orders = checks.keeps_rule(
      "a cloth's order is in its workshop",
      rules.cloths_have_orders(before, after),
    )
    proved require cloths_have_orders
  }
}
