// Vats and orders for a foreman who wants to begin at once.
import calls
import server/backend { Tx }
import ../share/dye { Dye }
import ../share/shade { Shade }
import ./access
import ./balance
import ./rows { ClothsWanted, Coins, Order, Title }
import ./rules
import ./state { State }
import ./vats { NewVat }

const starter_vats: List<NewVat> = [
  NewVat { name: "Madder", heat: :warm, bath: Dye { red: 160 } },
  NewVat { name: "Weld", heat: :hot, bath: Dye { yellow: 160 } },
  NewVat { name: "Woad", heat: :cool, bath: Dye { blue: 160 } },
  NewVat { name: "Old copper", heat: :warm, bath: Dye { red: 60, yellow: 90, blue: 20 } },
]

// An order pays more for more colors, more dye and a closer match.
const starter_orders: List<Order> = [
  order_for("Rose pink", Dye { red: 22 }, tolerance: 5, wanted: 4, pay: 2),
  order_for("Marigold", Dye { red: 16, yellow: 56 }, tolerance: 5, wanted: 4, pay: 4),
  order_for("Lincoln green", Dye { yellow: 50, blue: 34 }, tolerance: 4, wanted: 3, pay: 5),
  order_for("Russet", Dye { red: 40, yellow: 45, blue: 12 }, tolerance: 4, wanted: 3, pay: 6),
  order_for("Bishop's purple", Dye { red: 45, blue: 42 }, tolerance: 3, wanted: 2, pay: 8),
  order_for("Midnight", Dye { red: 24, yellow: 14, blue: 90 }, tolerance: 2, wanted: 1, pay: 12),
]

fn order_for(name: Title, target: Dye, tolerance: Int, wanted: ClothsWanted, pay: Coins) -> Order {
  Order { name, shade: Shade { target, tolerance }, wanted, pay }
}

pub type Lots = Int where 1 <= it <= 15, "Load from 1 to 15 lots."

export mutation load(edit db: State, edit tx: Tx, workshop_id: Text, lots: Lots = 1) {
  _ = access.workshop_to_run(db, tx, workshop_id)
  if db.vats.count_under(workshop_id) > 0 or db.orders.count_under(workshop_id) > 0 {
    fail calls.invalid("The starter set is only for a workshop that has no vats or orders yet.")
  }

  for vat in starter_vats {
    invariant balance.is_kept(old db, db)
    invariant has_logged_new_vats(old db, db)

    vats.add(edit db, edit tx, workshop_id, vat)
  }

  for order in starter_orders {
    db.orders.insert((workshop_id, tx.new_id()), Order { ..order, wanted: order.wanted * lots })
  }
}

// Under each key, either nothing has changed, or there's a new vat and the entry that tells of it.
spec fn has_logged_new_vats(before: State, after: State) -> Bool {
  every key: (Text, Text) {
    (identical(after.vats.row(key), before.vats.row(key))
        and identical(after.logbook.row(key), before.logbook.row(key)))
      or (before.vats.row(key) is none
        and before.logbook.row(key) is none
        and after.vats.row(key) is some(vat)
        and after.logbook.row(key) is some(entry)
        and rules.tells_of_set_up(entry.event, vat))
  }
}
