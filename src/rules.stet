// The tests behind `State.rules`, which names each one. They don't use access.stet, so that a
// mistake there can't get past them too.
import server/saved_state { Tx }
import ./roles { Role }
import ./rows { Order }
import ./state { State }

fn is_foreman(tx: Tx) -> Bool { tx.role >= Role.foreman.rank() }

fn runs(db: State, tx: Tx, workshop_id: Str) -> Bool {
  workshop = db.workshops.get(workshop_id) else return false
  tx.role >= Role.admin.rank() or (is_foreman(tx) and workshop.foreman_id == tx.user_id)
}

pub fn names_are_own(before: State, after: State, tx: Tx) -> Bool {
  is_foreman(tx) or after.names.all_changes(before.names, (id, _, _) => id == tx.user_id)
}

pub fn foremen_open_workshops(before: State, after: State, tx: Tx) -> Bool {
  after.workshops.all_new_values(
    before.workshops,
    workshop => workshop.foreman_id,
    id => id == tx.user_id and is_foreman(tx),
  )
}

pub fn foreman_runs_workshop(before: State, after: State, tx: Tx) -> Bool {
  after.workshops.all_changes(before.workshops, (id, was, _) => was is none or runs(before, tx, id))
    and after.vats.all_changes(before.vats, (key, _, _) => runs(after, tx, key.0))
    and after.orders.all_changes(before.orders, (key, _, _) => runs(after, tx, key.0))
}

pub fn orders_are_fixed(before: State, after: State) -> Bool {
  after.orders.all_changes(before.orders, (_, was, now) => {
    posted = was else return true
    now == Order { ..posted, is_withdrawn: true }
  })
}
