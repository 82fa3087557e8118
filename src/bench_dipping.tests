// When Dip takes a press, and that each answer is shown.
import test_tabs { becomes_true, css, wait }
import server/scenarios { checkpoint }
import ../share/dye { Dye, drawn_from }
import ./bench_looks { beside_dip_on, refusal }
import ./main { play }
import ./orders
import ./scenes {
  Class, bath_on, cloth_id_on, cloth_on, dip_for, madder_game, new_class, queue_on, starter_game,
}

with scenarios, test_tabs

const dip = "Dip for 3 minutes"

// ## One press is one dip

test "a cloth is dipped once, whatever the network does" {
  play(() => {
    game = madder_game()
    ann = game.apprentice("Ann")
    tab = game.bench(ann, game.start(ann, "Rose"))
    tab.set_network(each(:lost_request(1), :lost_reply(1), :repeat(5s)))
    dip_for(tab, 10)
    wait(45s)
    expect tab.is_visible("Your cloth drew 50 red.") and not tab.is_visible("Use the new bath")
    expect cloth_on(tab) == ["50", "0", "0"] and bath_on(tab, "Madder") == ["50", "0", "0"]
  })
}

test "a double click is one dip" {
  play(() => {
    game = madder_game()
    ann = game.apprentice("Ann")
    tab = game.bench(ann, game.start(ann, "Rose"))
    tab.double_click("Dip for 10 minutes")
    wait(2s)
    expect cloth_on(tab) == ["50", "0", "0"]
  })
}

test "an impatient second press isn't a second dip, even if the answer gets there just before it" {
  play(() => {
    game = madder_game()
    (ann, bo) = (game.apprentice("Ann"), game.apprentice("Bo"))
    tab = game.bench(ann, game.start(ann, "Rose"))
    is_refused = each(true, false)
    if is_refused { game.top_up(bo, "Madder", Dye { blue: 60 }) }
    wait(3s)

    tab.set_network(:late_reply(1s))
    tab.click("Dip for 10 minutes")
    wait(1100ms)
    expect tab.attribute(css("form"), "aria-busy") == "true"
    tab.click("Dip for 10 minutes")
    wait(3s)
    expect cloth_on(tab) == [if is_refused { "0" } else { "50" }, "0", "0"]
  })
}

// ## No answer is lost

// The fresh baths come while the dip is on its way, and start the screen over.
test "a dip that's made just after Back gets its answer, which counts as a look" {
  poured_in = each("Weld", "Madder")
  play(() => {
    game = starter_game(takes_turns: false)
    (ann, bo) = (game.apprentice("Ann"), game.apprentice("Bo"))
    tab = game.bench_for(bo, "Bishop's purple")
    tab.click("Madder")
    tab.click("Account")
    game.top_up(ann, poured_in, Dye { yellow: 1 })
    tab.set_network(:late_reply(1s), only: "/_calls/vats/list")
    tab.back()
    tab.set_network(:late_reply(1s), only: "/_calls/live")
    wait(800ms)
    tab.click("Dip for 3 minutes")
    wait(1700ms)
    report = if poured_in == "Weld" {
      "Your cloth drew 20 red."
    } else {
      "Your dip was refused, because Madder changed after you looked. It had 160 red, and Ann has left it with 160 red and 1 yellow. Your cloth is as it was."
    }

    expect tab.texts(css(".report")) == [report] and tab.count(css(".changed")) == 0
    tab.click("Dip for 3 minutes")
    expect tab.is_visible("Your cloth drew {if poured_in == "Weld" { 18 } else { 20 }} red.")
  })
}

test "an answer that I missed waits at its own cloth's bench, until that has shown it" {
  play(() => {
    game = starter_game(takes_turns: false)
    (_, bo) = (game.apprentice("Ann"), game.apprentice("Bo"))
    (purple, _) = (game.start(bo, "Bishop's purple"), game.start(bo, "Rose pink"))
    tab = game.bench(bo, purple)
    tab.click("Madder")
    tab.set_network(:late_reply(1s))
    dip_for(tab, 3)
    tab.click("Monday")
    wait(3s)

    tab.click("Work on cloth 2")
    expect beside_dip_on(tab) == ["In Madder", "140", "0", "0"]
    expect tab.value("Minutes in the vat") == "3" and tab.count(css(".report, .changed")) == 0

    for link in ["Monday", "Work on cloth 1"] { tab.click(link) }
    expect beside_dip_on(tab) == ["In Woad", "0", "0", "160"]
    expect tab.texts(css(".report")) == ["Your cloth drew 20 red."]

    wait(2s)
    for link in ["Monday", "Work on cloth 1"] { tab.click(link) }
    expect tab.is_visible("Your cloth 1") and tab.count(css(".report")) == 0
  })
}

test "I'm told of a refusal even if the bench then has no vats to show it under" {
  play(() => {
    game = madder_game()
    (ann, bo) = (game.apprentice("Ann"), game.apprentice("Bo"))
    tab = game.bench(ann, game.start(ann, "Rose"))
    game.top_up(bo, "Madder", Dye { blue: 6 })
    wait(2s)
    tab.set_network(:late_reply(1s))
    dip_for(tab, 10)
    game.fay.send(Server.orders.withdraw(game.id, game.order("Rose").id))
    wait(4s)
    expect tab.is_visible(refusal) and not tab.is_visible("Minutes in the vat")
  })
}

// A call waits for the one before it, so the two answers come one just after the other.
test "a top-up that's sent behind a slow dip doesn't wipe that dip's refusal" {
  play(() => {
    game = madder_game()
    (ann, bo) = (game.apprentice("Ann"), game.apprentice("Bo"))
    tab = game.bench(ann, game.start(ann, "Rose"))
    game.top_up(bo, "Madder", Dye { blue: 6 })
    tab.set_network(:late_reply(1500ms), only: "/_calls/dips/make")
    dip_for(tab, 10)
    tab.click("Top up Madder")
    tab.type("Red", "4")
    tab.click("Pour it in")
    wait(5s)
    expect tab.is_visible(refusal) and bath_on(tab, "Madder") == ["104", "0", "6"]
  })
}

// ## The pause as my turn begins

test "my bench shows the bath that the last turn left, and after 0.7 seconds I can dip in it" {
  play(() => {
    var class = new_class()
    anns = class.game.bench_for(class.ann, "Rose pink")
    bos = class.game.bench_for(class.bo, "Rose pink")
    class.queue_at_madder()
    class.wait_until(5)
    expect bos.is_disabled(dip) and bos.is_disabled("Top up Madder")
    anns.click("Top up Madder")
    anns.type("Red", "20")
    anns.click("Pour it in")
    wait(400ms)
    expect queue_on(anns, "Madder") == "Your turn. 25 s left, 2 waiting"

    class.wait_until(10)
    anns.click(dip)
    expect cloth_on(anns) == ["23", "0", "0"] and anns.is_disabled(dip)
    expect becomes_true(500ms, () => queue_on(bos, "Madder") == "Your turn. 30 s left, 1 waiting")
    expect bath_on(bos, "Madder") == ["157", "0", "0"] and not bos.is_visible("Use the new bath")
    wait(600ms)
    expect bos.is_disabled(dip)
    wait(150ms)
    expect bos.is_enabled(dip)

    class.wait_until(15)
    bos.click(dip)
    expect cloth_on(bos) == ["20", "0", "0"] and bath_on(bos, "Madder") == ["137", "0", "0"]
    expect queue_on(bos, "Madder") == "Cy's turn. 30 s left, 0 waiting"
  })
}

// Bo's page counts down to his turn, hears late that it's still Ann's, and then hears of his again.
test "after a late update, I still get 0.7 seconds with the bath that my turn begins with" {
  (second, delay) = each((26, 3s), (28, 2s))
  play(() => {
    var class = new_class()
    tab = class.game.bench_for(class.bo, "Rose pink")
    cloth = cloth_id_on(tab)
    class.queue_at_madder()
    class.game.leave(class.cy, "Madder")
    class.wait_until(second)
    tab.set_network(:late_reply(delay), only: "/_calls/live")
    class.wait_until(29)
    class.game.top_up(class.ann, "Madder", Dye { red: 100 })
    expect becomes_true(4s, () => {
      bath_on(tab, "Madder")[0] == "260" and queue_on(tab, "Madder").starts_with("Your turn")
    })

    wait(100ms)
    if tab.is_enabled(dip) { tab.click(dip) }
    class.wait_until(34)
    expect cloth_on(tab) == ["0", "0", "0"] and class.game.vat("Madder").bath == Dye { red: 260 }
    expect class.game.queues() == ["Madder 26: Bo"]
      and not class.game.cloth(cloth).lacks_reservation

    tab.type("Minutes in the vat", "2")
    if tab.is_visible("Use the new bath") { tab.click("Use the new bath") }
    tab.click("Dip for 2 minutes")
    expect cloth_on(tab) == ["23", "0", "0"]
  })
}

// Ann's turn runs out at 300 tenths of a second, and Bo is next. His page's updates are held up one
// after another from `slow_from`. He presses Dip at his first chance from `presses_from`.
type NearTurn = Int where 260 <= it <= 330
type Delay = Int where 1 <= it <= 40
type Meddling = ann_pours | ann_pours_and_leaves | fay_refills

data LateNews {
  slow_from: NearTurn,
  delays: [Delay; 2],
  meddling: Meddling,
  meddled_at: NearTurn,
  presses_from: NearTurn,
}

fn Class.meddle(self, how: Meddling) {
  if how == :fay_refills { return @game.replace_bath("Madder", Dye { red: 260 }) }
  @game.top_up(@ann, "Madder", Dye { red: 100 })
  if how == :ann_pours_and_leaves { @game.leave(@ann, "Madder") }
}

// The dip is made in a bath that has been on his screen for 0.7 seconds, less the tenth between
// this test's glances, or else he's left with its refusal.
fn LateNews.check(self) {
  play(() => {
    var class = new_class()
    cloth = class.game.start(class.bo, "Rose pink")
    tab = class.game.bench(class.bo, cloth)
    class.queue_at_madder()
    class.wait_until(26)
    meddled_at = if @meddling == :fay_refills { @meddled_at } else { min(@meddled_at, 298) }
    var red = 160, shown_since = 0
    for tenth in 260..450 {
      wait(Duration.from_ms(max(0, class.began + 100 * tenth - checkpoint().at)))
      if tenth == @slow_from or tenth == @slow_from + @delays[0] {
        delay = @delays[if tenth == @slow_from { 0 } else { 1 }]
        tab.set_network(:late_reply(100ms * delay), only: "/_calls/live", optional: true)
      }

      if tenth == meddled_at { class.meddle(@meddling) }
      shown = bath_on(tab, "Madder")[0].to_int() else panic("it's a number")
      if shown != red { (red, shown_since) = (shown, tenth) }
      if tenth >= @presses_from and tab.is_enabled("Dip for 10 minutes") {
        tab.click("Dip for 10 minutes")
        wait(8s)
        dye = class.game.cloth(cloth).dye
        if dye.is_empty() {
          expect tab.has_text(css(".report"), "Your dip was refused")
        } else {
          expect dye == drawn_from(Dye { red }, :warm, 10) and tenth - shown_since >= 6
        }

        return
      }
    }

    panic("Dip never came on")
  })
}

test "however late my page hears of my turn, I get time to see the bath" (news: LateNews) {
  set_time_limit(5m)
  news.check()
}

test "around a turn that my page hears of twice, I get time to see the bath whenever I press" {
  set_time_limit(5m)
  LateNews {
    slow_from: each(260, 280),
    delays: [each(20, 30), 1],
    meddling: each(Meddling.all),
    meddled_at: 290,
    presses_from: each(300, 311, 314),
  }.check()
}

test "a refusal stays, though its answer says that my turn began sooner" {
  LateNews {
    slow_from: 260,
    delays: [40, 1],
    meddling: :ann_pours_and_leaves,
    meddled_at: 268,
    presses_from: 260,
  }.check()
}
