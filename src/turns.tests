// The bench, where turns are taken.
import test_tabs { becomes_true, css }
import server/scenarios { wait }
import ../share/dye { Dye }
import ./main { play }
import ./scenes { bath_on, cloth_id_on, cloth_on, new_class, queue_on }

with scenarios, test_tabs

const dip = "Dip for 3 minutes"

test "my bench shows the bath that the last turn left, and after 0.7 seconds I can dip in it" {
  play(() => {
    var class = new_class()
    anns = class.game.bench_for(class.ann, "Rose pink")
    bos = class.game.bench_for(class.bo, "Rose pink")
    class.queue_at_madder()
    class.wait_until(5)
    expect bos.is_disabled(dip) and bos.is_disabled("Top up Madder")
    anns.click("Top up Madder")
    anns.type("Red", "20")
    anns.click("Pour it in")
    wait(400ms)
    expect queue_on(anns, "Madder") == "Your turn. 25 s left, 2 waiting"

    class.wait_until(10)
    anns.click(dip)
    expect cloth_on(anns) == ["23", "0", "0"] and anns.is_disabled(dip)
    expect becomes_true(500ms, () => queue_on(bos, "Madder") == "Your turn. 30 s left, 1 waiting")
    expect bath_on(bos, "Madder") == ["157", "0", "0"] and not bos.is_visible("Use the new bath")
    wait(600ms)
    expect bos.is_disabled(dip)
    wait(150ms)
    expect bos.is_enabled(dip)

    class.wait_until(15)
    bos.click(dip)
    expect cloth_on(bos) == ["20", "0", "0"] and bath_on(bos, "Madder") == ["137", "0", "0"]
    expect queue_on(bos, "Madder") == "Cy's turn. 30 s left, 0 waiting"
  })
}

test "a turn that begins as the last runs out is a look too, but doesn't cover a later change" {
  is_replaced = each(false, true)
  play(() => {
    var class = new_class()
    tab = class.game.bench_for(class.bo, "Rose pink")
    class.queue_at_madder()
    class.game.top_up(class.ann, "Madder", Dye { red: 70 })
    class.wait_until(30)
    wait(600ms)
    expect tab.is_disabled(dip) and not tab.is_visible("Use the new bath")
    tab.press_in("Minutes in the vat", "enter")
    if is_replaced { class.game.replace_bath("Madder", Dye { red: 100 }) }

    class.wait_until(33)
    expect cloth_on(tab) == ["0", "0", "0"]
    tab.click(dip)
    expect cloth_on(tab) == [if is_replaced { "0" } else { "30" }, "0", "0"]
    if is_replaced {
      expect tab.has_text(css(".report"), "It had 230 red, and Fay has left it with 100 red.")
      expect queue_on(tab, "Madder").starts_with("Your turn")
    }
  })
}

// Bo's page counts down to his turn, hears late that it's still Ann's, and then hears of his again.
test "after a late update, I still get 0.7 seconds with the bath that my turn begins with" {
  (second, delay) = each((26, 3s), (28, 2s))
  play(() => {
    var class = new_class()
    tab = class.game.bench_for(class.bo, "Rose pink")
    cloth = cloth_id_on(tab)
    class.queue_at_madder()
    class.game.leave(class.cy, "Madder")
    class.wait_until(second)
    tab.set_network(:late_reply(delay), only: "/_calls/live")
    class.wait_until(29)
    class.game.top_up(class.ann, "Madder", Dye { red: 100 })
    expect becomes_true(4s, () => {
      bath_on(tab, "Madder")[0] == "260" and queue_on(tab, "Madder").starts_with("Your turn")
    })

    wait(100ms)
    if tab.is_enabled(dip) { tab.click(dip) }
    class.wait_until(34)
    expect cloth_on(tab) == ["0", "0", "0"] and class.game.vat("Madder").bath == Dye { red: 260 }
    expect class.game.queues() == ["Madder 26: Bo"]
      and not class.game.cloth(cloth).lacks_reservation

    tab.type("Minutes in the vat", "2")
    if tab.is_visible("Use the new bath") { tab.click("Use the new bath") }
    tab.click("Dip for 2 minutes")
    expect cloth_on(tab) == ["23", "0", "0"]
  })
}

test "a turn that began while I was away from the bench isn't a look when I come Back" {
  play(() => {
    var class = new_class()
    tab = class.game.bench_for(class.bo, "Rose pink")
    class.queue_at_madder()
    class.wait_until(4)
    tab.click("Account")
    class.game.top_up(class.ann, "Madder", Dye { red: 70 })
    class.game.leave(class.ann, "Madder")
    wait(1s)
    tab.set_network(each(:late_request(1s), :late_reply(500ms)), only: "/_calls/queues/list")
    tab.back()
    wait(3s)
    tab.click(dip)
    expect cloth_on(tab) == ["0", "0", "0"] and tab.has_text(css(".report"), "Your dip was refused")
  })
}

test "the bench shows every vat's queue, and I join and leave there" {
  play(() => {
    var class = new_class()
    tab = class.game.bench_for(class.cy, "Rose pink")
    class.queue_at_madder()
    class.wait_until(5)
    wait(400ms)
    expect tab.texts(css(".glance > *"))
      == ["Ann", "25 s left", "2 waiting", "You're no. 2", "No queue", "No queue", "No queue"]

    tab.click("Weld")
    expect tab.is_disabled(dip)
    tab.click("Join the queue for Weld")
    expect tab.is_disabled(dip) and class.game.queues() == ["Madder 25: Ann, Bo", "Weld 30: Cy"]
    wait(1s)
    expect tab.is_enabled(dip)
    tab.click("Leave the queue for Weld")
    expect tab.is_disabled(dip) and queue_on(tab, "Weld") == "Nobody is queuing"
  })
}

test "pressing things at random breaks nothing where turns are taken" {
  set_time_limit(2m)
  is_at_bench = each(true, false)
  play(() => {
    var class = new_class()
    tab = if is_at_bench {
      class.game.bench_for(class.bo, "Rose pink")
    } else {
      class.game.floor(class.bo)
    }

    class.queue_at_madder()
    tab.run_random_steps(80)
  })
}
