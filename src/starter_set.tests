import test_tabs { css }
import server/scenarios
import ../share/dye { Color, drawn_from, longest_dip }
import ./main { play }
import ./scenes { bath_on, new_game }

test "a foreman loads the starter set, but only into an empty workshop" with scenarios, test_tabs {
  play(() => {
    game = new_game()
    (ann, loading) = (game.apprentice("Ann"), Server.starter_set.load(game.id))
    expect not game.floor(ann).is_visible("Load the starter set")
    expect ann.send(loading) fails e and e.kind is :forbidden

    office = game.floor(game.fay)
    office.click("Load the starter set")
    expect office.texts(css(".vat h3")) == ["Madder", "Weld", "Woad", "Old copper"]
    expect bath_on(office, "Old copper") == ["60", "90", "20"] and office.count(css(".order")) == 6
    expect not office.is_visible("Load the starter set")
    office.click("Workshops")
    expect office.count(css(".workshops .tub")) == 4
    expect game.fay.send(loading) fails e and e.message.contains("no vats or orders yet")
  })
}

test "each starter order can be matched from the fresh vats, with one dip for each color" {
  shade = starter_orders[each(0..6)].shade
  for i, color in Color.all {
    vat = starter_vats[i]
    var reachable: List<Dye> = [Dye {}]
    for minutes in 1..=longest_dip { reachable.push(drawn_from(vat.bath, vat.heat, minutes)) }
    expect reachable.any(drawn => shade.judge_color(drawn, color) == :matches)
  }
}
