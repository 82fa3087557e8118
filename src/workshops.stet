// The workshops themselves, apart from what's in them.
import calls
import json { Json }
import server/backend { Tx, User }
import ../share/dye { Dye }
import ../share/limits { Allowance, max_apprentices }
import ../share/queue { TurnSeconds }
import ./access { Rights }
import ./fair
import ./names
import ./roles { Role }
import ./rows { Apprentice, Title, Workshop }
import ./state { State }
import ./vats { ShownVat }

pub data Listing {
  key id: Text,
  name: Text,
  foreman: Text,
  opened_at: Moment,
  apprentices: Int,
  vats: List<ShownVat>,
  is_closed: Bool,
}

// The open workshops come first, and then the newest.
export query list(user: User, db: State) -> List<Listing> {
  in_order = access.workshops(db, user).reversed().sorted_by(((_, it)) => it.is_closed)
  in_order.map(((id, workshop)) => Listing {
    id,
    name: workshop.name,
    foreman: names.name_of(db, workshop.foreman_id),
    opened_at: workshop.opened_at,
    apprentices: db.places_taken(id),
    vats: vats.list(user, db, id),
    is_closed: workshop.is_closed,
  })
}

// What an apprentice has left of their allowance.
pub data Supplies { dye: Dye, cloths: Int }

// What every screen of a workshop shows at its top.
pub data Summary {
  id: Text,
  name: Text,
  foreman: Text,
  is_closed: Bool,
  rights: Rights,
  allowance: Allowance,
  shows_forecast: Bool,
  turn_seconds_while_open: TurnSeconds?,  // It's none unless turns are being taken.
  supplies: Supplies?,
  // The id of the caller's cloth in hand. Without turns they may have several, so it's always none.
  cloth_in_hand_with_turns: Text?,
}

// These are the names that callers have always been sent.
pub Summary is Json {
  turn_seconds_while_open as "turn_seconds"
  cloth_in_hand_with_turns as "cloth_in_hand"
}

export query summary(user: User, db: State, id: Text) -> Summary {
  workshop = access.workshop(db, user, id)
  Summary {
    id,
    name: workshop.name,
    foreman: names.name_of(db, workshop.foreman_id),
    is_closed: workshop.is_closed,
    rights: access.rights(db, user, id),
    allowance: workshop.allowance,
    shows_forecast: workshop.shows_forecast,
    turn_seconds_while_open: if workshop.is_closed { none } else { workshop.turn_seconds },
    supplies: access.own_record(db, user, id).map(record => Supplies {
      dye: record.dye_left(workshop.allowance),
      cloths: workshop.allowance.cloths - db.cloths_taken(id, user.id),
    }),
    cloth_in_hand_with_turns: if workshop.turn_seconds is none {
      none
    } else {
      access.own_cloths(db, user, id).first_where(((_, it)) => it.stage == :in_hand)?.0
    },
  }
}

// Returns the new workshop's id.
export mutation open(
  edit db: State,
  edit tx: Tx,
  name: Title,
  allowance: Allowance,
  shows_forecast: Bool = true,
  takes_turns: Bool = false,
  turn_seconds: TurnSeconds = 30,
) -> Text {
  claim succeeds == ((old tx).role >= Role.foreman.rank())
  claim if succeeds {
    db.workshops.row(result) == Workshop {
      name,
      foreman_id: tx.user_id,
      opened_at: tx.now,
      allowance,
      shows_forecast,
      turn_seconds: if takes_turns { turn_seconds } else { none },
    } and changes_only(old db, db, result)
  }

  access.check_may_open(tx)
  id = tx.new_id()
  workshop = Workshop {
    name,
    foreman_id: tx.user_id,
    opened_at: tx.now,
    allowance,
    shows_forecast,
    turn_seconds: if takes_turns { turn_seconds } else { none },
  }

  db.workshops.insert(id, workshop)
  id
}

// Joining again changes nothing, so it can't renew an allowance.
export mutation join(edit db: State, edit tx: Tx, id: Text) {
  claim succeeds == fair.may_join(old db, old tx, id)
  claim if succeeds {
    db.apprentices.row((id, tx.user_id))
        == ((old db).apprentices.row((id, tx.user_id)) else Apprentice {})
      and db.apprentices.differs_only_at((old db).apprentices, (id, tx.user_id))
      and identical(db, State { ..old db, apprentices: db.apprentices })
  }

  access.check_may_join(db, tx, id)
  if db.apprentices.has((id, tx.user_id)) { return }
  check_has_place(db, id)
  db.apprentices.insert((id, tx.user_id), Apprentice {})
}

pub fn check_has_place(db: State, id: Str) {
  if db.places_taken(id) >= max_apprentices {
    fail calls.invalid("This workshop is full. It has room for {max_apprentices} apprentices.")
  }
}

// This sets the total and doesn't add to it, so sending it from two devices does no harm.
export mutation raise_allowance(edit db: State, edit tx: Tx, id: Text, allowance: Allowance) {
  claim succeeds
    == (fair.may_run(old db, old tx, id)
      and (old db).workshops.row(id) is some(was)
      and allowance.dye >= was.allowance.dye
      and allowance.cloths >= was.allowance.cloths)
  claim if succeeds {
    (old db).workshops.row(id) is some(was)
      and db.workshops.row(id) == Workshop { ..was, allowance }
      and changes_only(old db, db, id)
  }

  workshop = access.workshop_to_run(db, tx, id)
  Allowance { dye, cloths } = workshop.allowance
  if allowance.dye < dye or allowance.cloths < cloths {
    fail calls.invalid("The allowance is {dye} units and {cloths} cloths, and can't be lowered.")
  }

  db.workshops.put(id, Workshop { ..workshop, allowance })
}

// Ends the game for good.
export mutation close(edit db: State, edit tx: Tx, id: Text) {
  claim succeeds == fair.may_run(old db, old tx, id)
  claim if succeeds {
    (old db).workshops.row(id) is some(was)
      and db.workshops.row(id) == Workshop { ..was, is_closed: true }
      and changes_only(old db, db, id)
  }

  db.workshops.put(id, Workshop { ..access.workshop_to_run(db, tx, id), is_closed: true })
}

// Nothing differs but this workshop's own row.
spec fn changes_only(before: State, after: State, id: Text) -> Bool {
  after.workshops.differs_only_at(before.workshops, id)
    and identical(after, State { ..before, workshops: after.workshops })
}
