import test_tabs { css }
import server/scenarios
import ../share/dye { Color, drawn_from, longest_dip }
import ./main { play }
import ./orders
import ./scenes { bath_on, new_game }

test "a foreman loads the starter set, but only into an empty workshop" with scenarios, test_tabs {
  play(() => {
    game = new_game()
    (ann, loading) = (game.apprentice("Ann"), Server.starter_set.load(game.id))
    expect not game.floor(ann).is_visible("Load the starter set")
    expect ann.send(loading) fails e and e.kind is :forbidden

    office = game.floor(game.fay)
    office.click("Load the starter set")
    expect office.texts(css(".vat h3")) == ["Madder", "Weld", "Woad", "Old copper"]
    expect bath_on(office, "Old copper") == ["60", "90", "20"] and office.count(css(".order")) == 6
    expect not office.is_visible("Load the starter set")
    office.click("Workshops")
    expect office.count(css(".workshops .tub")) == 4
    expect game.fay.send(loading) fails e and e.message.contains("no vats or orders yet")
  })
}

test "each starter order can be matched from the fresh vats, with one dip for each color" {
  shade = starter_orders[each(0..6)].shade
  for i, color in Color.all {
    vat = starter_vats[i]
    var reachable: List<Dye> = [Dye {}]
    for minutes in 1..=longest_dip { reachable.push(drawn_from(vat.bath, vat.heat, minutes)) }
    expect reachable.any(drawn => shade.judge_color(drawn, color) == :matches)
  }
}

test "lots multiply how many cloths each order wants, and nothing else" with scenarios, test_tabs {
  (lots, wanted) =
    each((1, [4, 4, 3, 3, 2, 1]), (3, [12, 12, 9, 9, 6, 3]), (15, [60, 60, 45, 45, 30, 15]))
  play(() => {
    game = new_game()
    office = game.floor(game.fay)
    expect office.value("Lots") == "1"
    expect office.has_text(css(".offer"), "one lot for every four apprentices")
    office.type("Lots", "{lots}")
    office.click("Load the starter set")

    board = game.fay.send(Server.orders.list(game.id))
    expect board.map(it => it.wanted) == wanted and board.map(it => it.pay) == [2, 4, 5, 6, 8, 12]
    expect board.map(it => (it.name, it.shade))
      == starter_orders.map(it => (Text(it.name), it.shade))
    expect game.fay.send(Server.vats.list(game.id)).map(it => (it.name, it.heat, it.bath))
      == starter_vats.map(it => (Text(it.name), it.heat, it.bath))
  })
}

test "loading 0 or 16 lots is refused, by the form and by the server" with scenarios, test_tabs {
  lots = each(0, 16)
  play(() => {
    game = new_game()
    office = game.floor(game.fay)
    office.type("Lots", "{lots}")
    office.click("Load the starter set")
    expect office.is_visible("Load from 1 to 15 lots.")

    reply =
      game.fay.post("/_calls/starter_set/load", "\{\"workshop_id\":\"{game.id}\",\"lots\":{lots}}")
    expect reply.contains("Load from 1 to 15 lots.") and reply.status() == 400
    expect game.fay.send(Server.vats.list(game.id)) == []
  })
}
