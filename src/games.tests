// Plays generated games in two workshops, on the real server and on the model in model.tests, and
// compares the two after every move. Fay runs both workshops, and Ann and Bo play in both.
// Other games are in a workshop where turns are taken, and Cy plays too.
import server/scenarios { TestClient, kill, start, wait }
import ../share/dye { Dye, Heat }
import ../share/limits { Allowance }
import ./account { joined }
import ./cloths
import ./dips { Dip }
import ./logbook
import ./main { play }
import ./model { Answer, Cloth, Move, Order, Player, Shop, Units, Vat, no_dye, words }
import ./orders
import ./people { invited }
import ./queues
import ./removals
import ./scenes { Game, new_game }
import ./standings
import ./vats
import ./workshops

fn monday() -> Shop {
  Shop {
    vats: [
      Vat { name: "Madder", half_time: 10, bath: [100, 0, 10] },
      Vat { name: "Weld", half_time: 40, bath: [0, 280, 0] },
    ],
    orders: [
      Order { name: "Rose", target: [20, 0, 4], wanted: 2, pay: 5 },
      Order { name: "Peach", target: [22, 5, 2], wanted: 1, pay: 3 },
      Order { name: "Amber", target: [40, 45, 4], wanted: 3, pay: 8 },
    ],
    dye_allowed: 40,
    cloths_allowed: 3,
  }
}

// It has some of Monday's names, so that a row that's read from the wrong workshop would pass as
// one.
fn tuesday() -> Shop {
  Shop {
    vats: [
      Vat { name: "Madder", half_time: 10, bath: [30, 30, 30] },
      Vat { name: "Woad", half_time: 20, bath: [290, 0, 2] },
    ],
    orders: [
      Order { name: "Rose", target: [8, 8, 8], wanted: 1, pay: 2 },
      Order { name: "Ash", target: [10, 10, 10], wanted: 2, pay: 2 },
      Order { name: "Wine", target: [70, 10, 12], wanted: 1, pay: 9 },
    ],
    dye_allowed: 15,
    cloths_allowed: 2,
  }
}

fn wednesday() -> Shop {
  Shop { ..monday(), takes_turns: true, players: ["Ann", "Bo", "Cy"].map(name => Player { name }) }
}

fn as_dye(units: Units) -> Dye { Dye { red: units[0], yellow: units[1], blue: units[2] } }
fn as_units(dye: Dye) -> Units { [dye.red, dye.yellow, dye.blue] }

// ## The server

// `revisions` are those of the vats when each apprentice last looked.
data Room {
  game: Game,
  people: List<TestClient>,
  model: Shop,
  cloth_ids: List<Text> = [],
  revisions: [[Int; 2]; 3] = [[1, 1]; 3],
}

// Ann and Bo begin with a cloth for each of the first two orders, or where turns are taken, the
// first.
fn new_room(fay: TestClient, people: List<TestClient>, model: Shop) -> Room {
  allowance = Allowance { dye: model.dye_allowed, cloths: model.cloths_allowed }
  turn_seconds: Int? = if model.takes_turns { 30 } else { none }
  game = new_game(allowance, turn_seconds, name: "Works", foreman: fay)
  for vat in model.vats {
    heat: Heat = match vat.half_time {
      10 => :hot
      20 => :warm
      else => :cool
    }

    game.set_up(vat.name, heat, as_dye(vat.bath))
  }

  for order in model.orders {
    game.post(order.name, as_dye(order.target), order.wanted, order.pay)
  }

  for person in people { person.send(Server.workshops.join(game.id)) }

  var room = Room { game, people, model }
  room.model.open()
  for order in 0..2 {
    for who in 0..2 { _ = room.play(:take_cloth(who, order)) }
  }

  room
}

// Makes a move on both sides, which have to give the same answer.
fn Room.play(edit self, move: Move) -> Answer {
  answer = @send(move) catch refusal {
    is_barred = refusal.message == "You've been removed from this workshop."
    expect refusal.kind == if is_barred { :forbidden } else { :invalid }
    if is_barred { Answer.barred } else { Answer.refused }
  }

  expect answer == @model.play(move)
  answer
}

fn Room.owner(self, cloth: Int) -> TestClient { @people[@model.cloths[cloth].owner] }

fn Room.send(edit self, move: Move) -> Answer {
  (vats, orders) = (@model.vats.map(it => copy it.name), @model.orders.map(it => copy it.name))
  match move {
    :look(who, vat) => @revisions[who][vat] = @game.vat(vats[vat]).revision
    :pour(who, vat, dye) => @game.top_up(@people[who], vats[vat], as_dye(dye))
    :take_cloth(who, order) => @cloth_ids.push(@game.start(@people[who], orders[order]))
    :dip(cloth, vat, minutes) => {
      revision = @revisions[@model.cloths[cloth].owner][vat]
      dip = Dip { vat_id: @game.vat(vats[vat]).id, revision, minutes }
      outcome = @owner(cloth).send(Server.dips.make(@game.id, @game.seen(@cloth_ids[cloth]), dip))
      if outcome is :refused(shown) { return :new_bath(as_units(shown.bath)) }
    }
    :hand_in(cloth) => @game.hand_in(@owner(cloth), @cloth_ids[cloth])
    :change_order(cloth, order) =>
      @game.change_order(@owner(cloth), @cloth_ids[cloth], orders[order])
    :scrap(cloth) => @game.scrap(@owner(cloth), @cloth_ids[cloth])
    :replace(vat, bath) => @game.replace_bath(vats[vat], as_dye(bath))
    :withdraw(order) =>
      @game.fay.send(Server.orders.withdraw(@game.id, @game.order(orders[order]).id))
    :ask_for(order, total) => @game.change_wanted(orders[order], total)
    :raise(dye, cloths) =>
      @game.fay.send(Server.workshops.raise_allowance(@game.id, Allowance { dye, cloths }))
    :remove(who) => @game.remove(@model.players[who].name)
    :let_back(who) => @game.let_back(@model.players[who].name)
    :queue(who, vat) => @game.queue(@people[who], vats[vat])
    :leave(who, vat) => @game.leave(@people[who], vats[vat])
    :wait(seconds) => wait(1s * seconds)
    :close => @game.fay.send(Server.workshops.close(@game.id))
  }

  :done
}

// ## Comparing

fn Room.expect_same_floor(self) {
  Game { id, fay, .. } = @game
  expect fay.send(Server.vats.list(id)).map(it => as_units(it.bath))
    == @model.vats.map(it => it.bath)
  expect fay.send(Server.orders.list(id))
      .map(it => "{it.name} {it.accepted}/{it.wanted} {it.status.name}")
    == @model.orders.map(it => "{it.name} {it.accepted}/{it.wanted} {it.status()}")

  line = fay.send(Server.cloths.all(id)).reversed()
  expect line.size == @model.cloths.size
  for i, cloth in @model.cloths {
    (shown, order) = (line[i], @model.orders[cloth.order])
    expect shown.owner == @model.players[cloth.owner].name and shown.order.name == order.name
    expect shown.number == @model.cloths[..i + 1].count(it => it.owner == cloth.owner)
    expect as_units(shown.dye) == cloth.dye and shown.stage.name == cloth.stage
    expect shown.verdict.name == order.verdict(cloth.dye)
  }
}

fn Room.expect_same_players(self) {
  Game { id, fay, .. } = @game
  everyone = fay.send(Server.standings.list(id)).sorted_by(it => it.name[..])
  playing = @model.players.filter(it => not it.is_out)
  expect everyone.map(it => it.name) == playing.map(it => it.name)
  for i, player in playing {
    expect everyone[i].coins == player.coins and everyone[i].poured == player.poured.sum()
    expect everyone[i].place == 1 + playing.count(it => it.coins > player.coins)
  }

  expect fay.send(Server.workshops.list()).first_where(it => it.id == id)?.apprentices
    == playing.size
  expect fay.send(Server.removals.list(id)).map(it => it.name)
    == @model.players.filter(it => it.is_out).map(it => it.name)

  for who, player in @model.players {
    summary = @people[who].send(Server.workshops.summary(@game.id))
    expect summary.rights.is_removed == player.is_out
    expect summary.supplies?.dye == as_dye(@model.dye_left(who))
    expect summary.supplies?.cloths == @model.cloths_left(who)
    expect @people[who].send(Server.cloths.mine(@game.id)).map(it => as_units(it.dye))
      == @model.cloths.filter(it => it.owner == who and it.stage == "in_hand").map(it => it.dye)
  }
}

// Every wait is in tens of seconds, so the moments that the calls take are rounded away.
fn Room.expect_same_queues(self) {
  busy = @model.vats.filter(it => not it.queue.is_empty())
  for who, person in @people {
    shown = person.send(Server.queues.list(@game.id))
    expect shown.map(it => it.vat.name) == busy.map(it => it.name)
    for i, vat in busy {
      expect shown[i].names == vat.queue.map(it => @model.players[it].name)
      expect shown[i].position == vat.queue.find(who)
      expect (shown[i].now - shown[i].began_at).round_down(10s) == 1s * (30 - vat.seconds_left)
    }
  }
}

fn Room.expect_same_reservations(self) {
  for i, order in @game.fay.send(Server.orders.list(@game.id)) {
    reserved = @model.cloths.filter(it => it.is_reserved and it.order == i)
    expect order.reserved_by == reserved.map(it => @model.players[it.owner].name).sorted()
    expect order.accepted + order.reserved_by.size <= order.wanted
  }

  needs_one = @model.takes_turns and not @model.is_closed
  expect @game.fay.send(Server.cloths.all(@game.id)).reversed().map(it => it.lacks_reservation)
    == @model.cloths.map(it => needs_one and it.stage == "in_hand" and not it.is_reserved)
}

fn Room.expect_same_books(self) {
  ledger = @game.fay.send(Server.standings.ledger(@game.id))
  expect as_units(ledger.stocked) == @model.stocked and as_units(ledger.drained) == @model.drained
  expect ledger.stocked.plus(ledger.poured)
    == dye.sum([ledger.in_vats, ledger.in_cloth, ledger.drained])

  newest = @game.fay.send(Server.logbook.page(@game.id, none)).entries
  expect newest.map(in_words) == @model.logbook.reversed()[..min(50, @model.logbook.size)]
}

fn in_words(entry: logbook.ShownEntry) -> Text {
  match entry.event {
    :handed_in(order, dye, pay) =>
      "{entry.person} handed in {words(as_units(dye))} as {order} for {pay}"
    :changed_vat(vat, change) => {
      deed = match change {
        :set_up => "set up"
        :poured(dye) => "poured {words(as_units(dye))}"
        :dipped(minutes, drawn) => "drew {words(as_units(drawn))} in {minutes} minutes"
        :replaced(drained) => "drained {words(as_units(drained))}"
      }

      "{entry.person} {deed}, leaving {words(as_units(vat.bath))} in {vat.name}"
    }
  }
}

fn Room.expect_same(self) {
  @expect_same_floor()
  @expect_same_players()
  @expect_same_queues()
  @expect_same_reservations()
  @expect_same_books()
}

fn new_rooms() -> List<Room> {
  (fay, people) = (invited("Fay", :foreman).0, ["Ann", "Bo"].map(name => joined(name)))
  [new_room(fay, people, monday()), new_room(fay, people, tuesday())]
}

// ## Generated games without turns

type Pair = Int where 0 <= it <= 1
type Third = Int where 0 <= it <= 2
type Splash = Int where 0 <= it <= 25
type Soak = Int where 1 <= it <= 12
type Few = Int where 1 <= it <= 3

// A cloth is chosen from the four newest.
type Recent = Int where 0 <= it <= 3

// The last two take several moves, which chance would seldom put together.
type Plan =
  | look(who: Pair, vat: Pair)
  | pour(who: Pair, vat: Pair, dye: [Splash; 3])
  | take_cloth(who: Pair, order: Third)
  | dip(cloth: Recent, vat: Pair, minutes: Soak)
  | hand_in(cloth: Recent)
  | change_order(cloth: Recent, order: Third)
  | scrap(cloth: Recent)
  | replace(vat: Pair, bath: [Splash; 3])
  | withdraw(order: Third)
  | ask_for(order: Third, total: Few)
  | raise(dye: Splash, cloths: Third)
  | remove(who: Pair)
  | let_back(who: Pair)
  | look_and_dip(cloth: Recent, vat: Pair, minutes: Soak)
  | dye_to_match(cloth: Recent, hands_in: Bool)

data Step { room: Pair, plan: Plan }

fn moves_for(plan: Plan, model: Shop) -> List<Move> {
  newest = model.cloths.size - 1
  match plan {
    :look(who, vat) => [:look(who, vat)]
    :pour(who, vat, dye) => [:pour(who, vat, [dye[0], dye[1], dye[2]])]
    :take_cloth(who, order) => [:take_cloth(who, order)]
    :dip(age, vat, minutes) => [:dip(newest - age, vat, minutes)]
    :hand_in(age) => [:hand_in(newest - age)]
    :change_order(age, order) => [:change_order(newest - age, order)]
    :scrap(age) => [:scrap(newest - age)]
    :replace(vat, bath) => [:replace(vat, [bath[0], bath[1], bath[2]])]
    :withdraw(order) => [:withdraw(order)]
    :ask_for(order, total) => [:ask_for(order, total)]
    :raise(dye, cloths) => [:raise(15 + 2 * dye, min(30, model.cloths_allowed - 1 + cloths))]
    :remove(who) => [:remove(who)]
    :let_back(who) => [:let_back(who)]
    :look_and_dip(age, vat, minutes) => [
      :look(model.cloths[newest - age].owner, vat),
      :dip(newest - age, vat, minutes),
    ]
    :dye_to_match(age, hands_in) => {
      moves = moves_to_match(newest - age, model)
      if hands_in { moves + [Move.hand_in(newest - age)] } else { moves }
    }
  }
}

// The first vat is hot, so ten minutes draw half of a bath that has twice what the cloth lacks.
fn moves_to_match(cloth: Int, model: Shop) -> List<Move> {
  Cloth { owner, order, dye, .. } = model.cloths[cloth]
  var bath = no_dye
  for i in 0..3 { bath[i] = 2 * max(0, model.orders[order].target[i] - dye[i]) }
  [:replace(0, bath), :look(owner, 0), :dip(cloth, 0, 10)]
}

fn play_steps(edit rooms: List<Room>, steps: [Step]) {
  for step in steps {
    edit room = rooms[step.room]
    for move in moves_for(step.plan, room.model) { _ = room.play(move) }
    room.expect_same()
  }
}

test "any game without turns goes as the model says" (
  steps: [Step; 30],
  closed: Pair,
  last: [Step; 4],
) with scenarios {
  set_time_limit(5m)
  play(() => {
    var rooms = new_rooms()
    play_steps(edit rooms, steps)
    expect rooms[closed].play(:close) == :done
    kill()
    start([])
    play_steps(edit rooms, last)
    for room in rooms { room.expect_same() }
  })
}

// Few generated games get as far as this. The answers were worked out by hand, and so test the
// model too. The cloths 0 and 2 are Ann's, and 1 and 3 are Bo's.
test "a game that fills its orders goes as the model says" with scenarios {
  game: List<(Move, Answer)> = [
    (:dip(0, 0, 3), :done),  // This draws 23 red and 2 blue, which matches Rose.
    (:dip(1, 0, 3), :new_bath([77, 0, 8])),
    (:look(1, 0), :done),
    (:dip(1, 0, 3), :done),  // 17 red and 1 blue
    (:hand_in(0), :done),
    (:hand_in(1), :done),
    (:change_order(2, 0), :refused),  // Rose is filled.
    (:ask_for(0, 1), :refused),
    (:ask_for(0, 3), :done),
    (:change_order(2, 0), :done),
    (:ask_for(0, 2), :done),  // It's filled again, and the cloth stays with it.
    (:dip(2, 0, 1), :refused),
    (:change_order(2, 1), :done),
    (:look(0, 0), :done),
    (:dip(2, 0, 20), :done),  // 40 red and 4 blue, which is too dark for Peach
    (:dip(2, 1, 8), :refused),
    (:change_order(2, 2), :done),
    (:dip(2, 1, 8), :done),  // 46 yellow, which makes it Amber
    (:hand_in(2), :done),
    (:take_cloth(0, 2), :done),
    (:take_cloth(0, 2), :refused),
    (:pour(0, 1, [0, 41, 0]), :refused),
    (:raise(67, 4), :done),
    (:raise(66, 5), :refused),
    (:take_cloth(0, 2), :done),
    (:pour(0, 1, [0, 67, 0]), :refused),  // The vat has room for 66.
    (:pour(0, 1, [0, 66, 0]), :done),
    (:replace(1, [0, 301, 0]), :refused),
    (:withdraw(1), :done),
    (:ask_for(1, 2), :refused),
    (:dip(3, 0, 5), :refused),
    (:remove(0), :done),  // She had the most coins, so Bo is now first.
    (:pour(0, 0, [1, 0, 0]), :barred),
    (:remove(1), :done),
    (:scrap(3), :barred),
    (:let_back(1), :done),
    (:scrap(3), :done),
    (:scrap(3), :refused),
  ]

  play(() => {
    var rooms = new_rooms()
    for (move, answer) in game {
      expect rooms[0].play(move) == answer
      for room in rooms { room.expect_same() }
    }
  })
}

// ## Generated games where turns are taken

type Tens = Int where 1 <= it <= 4

// A move with a cloth is about that apprentice's newest.
type PlanInTurn =
  | queue(who: Third, vat: Pair)
  | all_queue(first: Third, vat: Pair)
  | leave(who: Third, vat: Pair)
  | wait(Tens)
  | pour(who: Third, vat: Pair, red: Splash)
  | take_cloth(who: Third, order: Third)
  | dip(who: Third, vat: Pair, minutes: Soak, looks: Bool)
  | wait_and_dip(who: Third, vat: Pair, minutes: Soak)
  | dye_to_match(who: Third, hands_in: Bool)
  | hand_in(who: Third)
  | change_order(who: Third, order: Third)
  | scrap(who: Third)
  | withdraw(order: Third)
  | ask_for(order: Third, total: Few)
  | remove(who: Third, is_let_back: Bool)
  | let_back(who: Third)

fn moves_in_turn(plan: PlanInTurn, model: Shop) -> List<Move> {
  newest = [0, 1, 2].map(
    who => model.cloths.find_last_where(it => it.owner == who) else panic("each has had one")
  )
  match plan {
    :queue(who, vat) => [:queue(who, vat)]
    :all_queue(first, vat) => [0, 1, 2].map(i => Move.queue((first + i) % 3, vat))
    :leave(who, vat) => [:leave(who, vat)]
    :wait(tens) => [:wait(10 * tens)]
    :pour(who, vat, red) => [:pour(who, vat, [red, 0, 0])]
    :take_cloth(who, order) => [:take_cloth(who, order)]
    :dip(who, vat, minutes, true) => [:look(who, vat), :dip(newest[who], vat, minutes)]
    :dip(who, vat, minutes, false) => [:dip(newest[who], vat, minutes)]
    :wait_and_dip(who, vat, minutes) =>
      moves_to_front(who, vat, model) + [Move.look(who, vat), Move.dip(newest[who], vat, minutes)]
    :dye_to_match(who, hands_in) => {
      moves = moves_to_front(who, 0, model) + moves_to_match(newest[who], model)
      if hands_in { moves + [Move.hand_in(newest[who])] } else { moves }
    }
    :hand_in(who) => [:hand_in(newest[who])]
    :change_order(who, order) => [:change_order(newest[who], order)]
    :scrap(who) => [:scrap(newest[who])]
    :withdraw(order) => [:withdraw(order)]
    :ask_for(order, total) => [:ask_for(order, total)]
    :remove(who, true) => [:remove(who), :let_back(who)]
    :remove(who, false) => [:remove(who)]
    :let_back(who) => [:let_back(who)]
  }
}

// Queues, and waits until the very second that the turn comes.
fn moves_to_front(who: Int, vat: Int, model: Shop) -> List<Move> {
  Vat { queue, seconds_left, .. } = model.vats[vat]
  ahead = queue.find(who) else queue.size
  [:queue(who, vat), :wait(if ahead == 0 { 0 } else { seconds_left + 30 * (ahead - 1) })]
}

fn Room.follow(edit self, plans: [PlanInTurn]) {
  for plan in plans {
    for move in moves_in_turn(plan, @model) { _ = @play(move) }
    @expect_same()
  }
}

test "any game of turns goes as the model says" (
  first: [PlanInTurn; 15],
  second: [PlanInTurn; 15],
  last: [PlanInTurn; 3],
) with scenarios {
  set_time_limit(5m)
  play(() => {
    people = ["Ann", "Bo", "Cy"].map(name => joined(name))
    var room = new_room(invited("Fay", :foreman).0, people, wednesday())
    expect room.play(:take_cloth(2, 1)) == :done
    room.follow(first)
    kill()
    _ = room.play(:wait(10))
    start([])
    room.follow(second)
    expect room.play(:close) == :done
    room.follow(last)
  })
}
