// The orders that a foreman posts.
import calls { Edit }
import json { Json }
import unicode
import server/backend { Tx, User }
import ../share/dye { Dye }
import ../share/limits { max_orders }
import ../share/shade { Shade }
import ./access
import ./fair
import ./names
import ./rows { ClothsWanted, Coins, Order, Title }
import ./state { State }

pub type OrderStatus = wanted | filled | withdrawn

// An order as it is on the board.
pub data ShownOrder {
  key id: Text,
  name: Text,
  shade: Shade,
  wanted: ClothsWanted,
  accepted: Int,
  pay: Int,
  status: OrderStatus,
  reserved_by: List<Text>,
}

// An order as it comes with a cloth. That's without its reservations, which would be looked up for
// each cloth on the drying line, so only a ShownOrder can tell how much room there is.
pub type OrderOfCloth {
  pub id: Text,
  pub name: Text,
  pub shade: Shade,
  pub wanted: ClothsWanted,
  pub accepted: Int,
  pub pay: Int,
  pub status: OrderStatus,
  reserved_by: List<Text> = [],  // Callers have always been sent this, and it's always empty.
}

pub OrderOfCloth is Json

pub fn find(db: State, workshop_id: Str, id: Str) -> Order {
  db.orders.get((workshop_id, id)) else fail calls.not_found("There's no such order.")
}

fn status_of(order: Order, accepted: Int) -> OrderStatus {
  if order.is_withdrawn { return :withdrawn }
  if accepted >= order.wanted { :filled } else { :wanted }
}

// Returns the order, if it still wants a cloth.
pub fn find_wanted(db: State, workshop_id: Str, id: Str) -> Order {
  order = find(db, workshop_id, id)
  match status_of(order, db.cloths_accepted(workshop_id, id)) {
    :wanted => order
    :filled => fail calls.invalid("The order for {order.name} has been filled.")
    :withdrawn => fail calls.invalid("The order for {order.name} has been withdrawn.")
  }
}

pub fn of_cloth(db: State, workshop_id: Str, id: Str, order: Order) -> OrderOfCloth {
  accepted = db.cloths_accepted(workshop_id, id)
  OrderOfCloth {
    id,
    name: order.name,
    shade: order.shade,
    wanted: order.wanted,
    accepted,
    pay: order.pay,
    status: status_of(order, accepted),
  }
}

export query list(user: User, db: State, workshop_id: Text) -> List<ShownOrder> {
  access.orders(db, user, workshop_id).map(((id, order)) => {
    accepted = db.cloths_accepted(workshop_id, id)
    reservers = access.reserver_ids(db, user, workshop_id, id)
    ShownOrder {
      id,
      name: order.name,
      shade: order.shade,
      wanted: order.wanted,
      accepted,
      pay: order.pay,
      status: status_of(order, accepted),
      reserved_by: reservers.map(it => names.name_of(db, it)).sorted(),
    }
  })
}

pub data NewOrder {
  name: Title,
  shade: Shade = Shade { target: Dye {}, tolerance: 4 },
  wanted: ClothsWanted = 3,
  pay: Coins = 5,
}

export mutation post(edit db: State, edit tx: Tx, workshop_id: Text, order: NewOrder) {
  _ = access.workshop_to_run(db, tx, workshop_id)
  check_room_for(db, workshop_id, order.name)
  if order.shade.judge(Dye {}) == :matches {
    fail calls.invalid("Undyed cloth would match that. Ask for more dye, or lower the tolerance.")
  }

  NewOrder { name, shade, wanted, pay } = order
  db.orders.insert((workshop_id, tx.new_id()), Order { name, shade, wanted, pay })
}

fn check_room_for(db: State, workshop_id: Str, name: Str) {
  if db.orders.count_under(workshop_id) >= max_orders {
    fail calls.invalid("A workshop can have {max_orders} orders.")
  }

  if is_name_wanted(db, workshop_id, name) {
    fail calls.invalid("An order on the board has that name.", field: "name")
  }
}

// Whether an order that's still wanted has this name.
fn is_name_wanted(db: State, workshop_id: Str, name: Str) -> Bool {
  claim result == fair.is_name_wanted(db, workshop_id, name)

  name_key = unicode.name_key(name)
  for (key, order) in db.orders.all().under(workshop_id).to_list() {
    is_wanted = status_of(order, db.cloths_accepted(workshop_id, key.1)) == :wanted
    if is_wanted and unicode.name_key(order.name) == name_key {
      prove key.0 == workshop_id and identical(db.orders.contents().get(key), some(order))
      return true
    }
  }

  false
}

// Gives an order a new total, and returns that.
export mutation change_wanted(
  edit db: State,
  edit tx: Tx,
  workshop_id: Text,
  id: Text,
  total: Edit<ClothsWanted>,
) -> ClothsWanted {
  claim succeeds == fair.may_change_wanted(old db, old tx, workshop_id, id, total)
  claim if succeeds {
    (old db).orders.row((workshop_id, id)) is some(was)
      and fair.given_over(total, was.wanted) == result
      and db.orders.row((workshop_id, id)) == Order { ..was, wanted: result }
      and db.orders.differs_only_at((old db).orders, (workshop_id, id))
      and identical(db, State { ..old db, orders: db.orders })
  }

  _ = access.workshop_to_run(db, tx, workshop_id)
  order = find(db, workshop_id, id)
  if order.is_withdrawn {
    fail calls.invalid("The order for {order.name} has been withdrawn.")
  }

  wanted = total.over(order.wanted)
  if wanted == order.wanted { return wanted }

  accepted = db.cloths_accepted(workshop_id, id)
  least = accepted + db.cloths_reserved(workshop_id, id)
  if wanted < least {
    held = if least == accepted { "accepted" } else { "accepted or reserved" }
    fail calls.invalid("{order.name} already has {least} cloths {held}. Ask for {least} or more.")
  }

  if status_of(order, accepted) == :filled and is_name_wanted(db, workshop_id, order.name) {
    fail calls.invalid(
      "Another order called {order.name} is still wanted. Change or withdraw that one."
    )
  }

  db.orders.put((workshop_id, id), Order { ..order, wanted })
  wanted
}

// Withdrawing doesn't depend on how many cloths an order wants, and its other terms never change.
// So its id says all that the foreman decided on.
export mutation withdraw(edit db: State, edit tx: Tx, workshop_id: Text, id: Text) {
  claim succeeds
    == (fair.may_run(old db, old tx, workshop_id)
      and (old db).orders.row((workshop_id, id)) is not none)
  claim if succeeds {
    db.orders.row((workshop_id, id))?.is_withdrawn == true
      and db.orders.differs_only_at((old db).orders, (workshop_id, id))
      and identical(db, State { ..old db, orders: db.orders })
  }

  _ = access.workshop_to_run(db, tx, workshop_id)
  db.orders.put((workshop_id, id), Order { ..find(db, workshop_id, id), is_withdrawn: true })
}
