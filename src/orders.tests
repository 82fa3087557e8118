import test_tabs { css, wait }
import server/scenarios
import ./account { joined }
import ./main { play }
import ./people { invited }
import ./scenes { new_game, starter_game }

with scenarios

test "a foreman posts an order and withdraws it, and the board follows" with test_tabs {
  play(() => {
    game = new_game()
    (office, tab) = (game.floor(game.fay), game.floor(joined("Ann")))
    office.click("Post an order")
    office.type("Name", "Moss")
    office.type("Yellow", "40")
    office.type("Blue", "15")
    office.type("Tolerance", "2")
    office.type("Cloths wanted", "4")
    office.type("Coins for each", "7")
    office.click("Post it")

    wait(5s)
    expect tab.texts(css(".order .recipe")) == ["40 yellow and 15 blue ±2"]
    expect tab.is_visible("7 coins") and tab.is_visible("0 of 4 accepted")
    expect not tab.is_visible("Post an order") and not tab.is_visible("Withdraw Moss")

    office.click("Withdraw Moss")
    office.click("Withdraw it")
    wait(5s)
    expect tab.is_visible("There are no orders on the board.")
  })
}

test "a shade that undyed cloth would match is refused" {
  play(() => {
    game = new_game()
    expect game.post("Ecru", Dye.of_each(3)) fails e and e.message.contains("Undyed cloth would")
    game.post("Blush", Dye { red: 4 })
  })
}

test "orders' names are compared ignoring capitals and spaces at the ends, but not in the middle" {
  play(() => {
    game = starter_game(takes_turns: false)
    expect game.post(" ROSE PINK ", Dye { red: 30 }) fails e
      and e.message == "An order on the board has that name."
    game.post("Rose  pink", Dye { red: 30 })
    expect game.order("Rose  pink").shade.target == Dye { red: 30 }
  })
}

test "an order's name is free again once it's withdrawn, but its place among the 40 isn't" {
  play(() => {
    game = new_game()
    game.post("Rose", Dye { red: 20 })
    expect game.post("ROSE", Dye { red: 30 }) fails e and e.message.contains("has that name")
    game.fay.send(Server.orders.withdraw(game.id, game.order("Rose").id))
    game.post("Rose", Dye { red: 30 })
    for number in 3..=40 { game.post("Order {number}", Dye { red: 30 }) }
    expect game.post("Last", Dye { red: 30 }) fails e and e.message.contains("40 orders")
  })
}

test "neither an apprentice nor another foreman posts or withdraws an order" {
  play(() => {
    game = new_game()
    game.post("Rose", Dye { red: 20 })
    rose = game.order("Rose")
    posting = Server.orders.post(game.id, NewOrder { name: "Mine", shade: rose.shade })
    for outsider in [joined("Ann"), invited("Gus", :foreman).0] {
      expect outsider.send(posting) fails e and e.kind is :forbidden
      expect outsider.send(Server.orders.withdraw(game.id, rose.id)) fails e
        and e.kind is :forbidden
    }
  })
}
