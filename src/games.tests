// Plays generated games on the real server and on a plain model, which shares none of its code, and
// compares the two after every move.
import calls { CallError, Seen }
import server/scenarios { TestClient }
import ../share/dye { Dye }
import ../share/limits { Allowance }
import ./dips { Dip }
import ./main { play }
import ./scenes { Game, new_game }
import ./standings
import ./cloths

type Pair = Int where 0 <= it <= 1
type Splash = Int where 0 <= it <= 25
type Soak = Int where 1 <= it <= 12

// There are two apprentices, each with one cloth in hand, and two vats.
type Move =
  | look(who: Pair, vat: Pair)
  | pour(who: Pair, vat: Pair, red: Splash, blue: Splash)
  | dip(who: Pair, vat: Pair, minutes: Soak)
  | look_and_dip(who: Pair, vat: Pair, minutes: Soak)
  | hand_in(who: Pair)
  | scrap(who: Pair)
  | replace(vat: Pair, red: Splash)

// ## The model
// Amounts are [red, blue]. The order wants two cloths of 20 red and 4 blue, give or take 3.

const vat_names: List<Text> = ["Madder", "Kermes"]
const half_times = [10, 40]

data Player {
  left: [Int; 2] = [40, 40],
  cloths_left: Int = 2,
  cloth: [Int; 2]? = some([0, 0]),
  has_looked: [Bool; 2] = [true, true],
  coins: Int = 0,
}

data Model {
  baths: [[Int; 2]; 2] = [[100, 10], [280, 0]],
  players: [Player; 2] = [Player {}, Player {}],
  wanted: Int = 2,
}

fn Model.stir(edit self, vat: Pair) {
  for edit player in @players { player.has_looked[vat] = false }
}

fn Model.pour(edit self, who: Pair, vat: Pair, amounts: [Int; 2]) -> Bool {
  if amounts == [0, 0] { return false }
  for i in 0..2 {
    if amounts[i] > @players[who].left[i] or @baths[vat][i] + amounts[i] > 300 { return false }
  }

  for i in 0..2 {
    @players[who].left[i] -= amounts[i]
    @baths[vat][i] += amounts[i]
  }

  @stir(vat)
  true
}

fn Model.dip(edit self, who: Pair, vat: Pair, minutes: Int) -> Bool {
  [red, blue] = @players[who].cloth else return false
  if @wanted == 0 or red > 23 or blue > 7 or not @players[who].has_looked[vat] { return false }
  drawn = @baths[vat].map(units => units * minutes / (minutes + half_times[vat]))
  if drawn.sum() == 0 { return false }
  for i in 0..2 { @baths[vat][i] -= drawn[i] }
  @players[who].cloth = some([red + drawn[0], blue + drawn[1]])
  @stir(vat)
  true
}

fn Model.hand_in(edit self, who: Pair) -> Bool {
  [red, blue] = @players[who].cloth else return false
  if @wanted == 0 or not (17 <= red <= 23 and 1 <= blue <= 7) { return false }
  @wanted -= 1
  @players[who].coins += 5
  @scrap(who)
}

// The apprentice then takes another cloth, if they can.
fn Model.scrap(edit self, who: Pair) -> Bool {
  edit player = @players[who]
  if player.cloth is none { return false }
  player.cloth = none
  if player.cloths_left > 0 and @wanted > 0 {
    player.cloths_left -= 1
    player.cloth = some([0, 0])
  }

  true
}

// Returns whether the move is allowed.
fn Model.play(edit self, move: Move) -> Bool {
  match move {
    :look(who, vat) => @players[who].has_looked[vat] = true
    :pour(who, vat, red, blue) => return @pour(who, vat, [red, blue])
    :dip(who, vat, minutes) => return @dip(who, vat, minutes)
    :look_and_dip(who, vat, minutes) => {
      @players[who].has_looked[vat] = true
      return @dip(who, vat, minutes)
    }
    :hand_in(who) => return @hand_in(who)
    :scrap(who) => return @scrap(who)
    :replace(vat, red) => {
      @baths[vat] = [red, 0]
      @stir(vat)
    }
  }

  true
}

// ## The server

// `cloth` is their latest, and `revisions` are those of the vats when they last looked.
data Seat { client: TestClient, cloth: Text, revisions: [Int; 2] = [1, 1] }
data Room { game: Game, seats: List<Seat> }

fn new_room() -> Room {
  game = new_game(Allowance { dye: 40, cloths: 3 })
  game.set_up("Madder", :hot, Dye { red: 100, blue: 10 })
  game.set_up("Kermes", :cool, Dye { red: 280 })
  game.post("Rose", Dye { red: 20, blue: 4 })
  clients = ["Ann", "Bo"].map(name => game.apprentice(name))
  Room { game, seats: clients.map(client => Seat { client, cloth: game.start(client, "Rose") }) }
}

fn Room.look(edit self, who: Pair, vat: Pair) {
  @seats[who].revisions[vat] = @game.vat(vat_names[vat]).revision
}

fn Room.dip(self, who: Pair, vat: Pair, minutes: Int) -> Bool {
  Seat { client, cloth, revisions } = @seats[who]
  dip = Dip { vat_id: @game.vat(vat_names[vat]).id, revision: revisions[vat], minutes }
  client.send(Server.dips.make(@game.id, @game.seen(cloth), dip)) is :dipped(_, _)
}

fn Room.take_another(edit self, who: Pair) {
  @seats[who].cloth = @game.start(@seats[who].client, "Rose") catch _ { return }
}

fn Room.play(edit self, move: Move) -> Bool {
  match move {
    :look(who, vat) => @look(who, vat)
    :pour(who, vat, red, blue) =>
      @game.top_up(@seats[who].client, vat_names[vat], Dye { red, blue })
    :dip(who, vat, minutes) => return @dip(who, vat, minutes)
    :look_and_dip(who, vat, minutes) => {
      @look(who, vat)
      return @dip(who, vat, minutes)
    }
    :hand_in(who) => {
      @game.hand_in(@seats[who].client, @seats[who].cloth)
      @take_another(who)
    }
    :scrap(who) => {
      @game.scrap(@seats[who].client, @seats[who].cloth)
      @take_another(who)
    }
    :replace(vat, red) => @game.replace_bath(vat_names[vat], Dye { red })
  }

  true
}

fn expect_same(room: Room, model: Model) {
  game = room.game
  for i, [red, blue] in model.baths { expect game.vat(vat_names[i]).bath == Dye { red, blue } }

  everyone = game.fay.send(Server.standings.list(game.id)).sorted_by(it => it.name[..])
  for who, player in model.players {
    in_hand = room.seats[who].client.send(Server.cloths.mine(game.id))
    expect in_hand.first()?.dye == player.cloth.map(units => Dye { red: units[0], blue: units[1] })
    expect everyone[who].coins == player.coins and everyone[who].poured == 80 - player.left.sum()
  }

  ledger = game.fay.send(Server.standings.ledger(game.id))
  expect ledger.stocked.plus(ledger.poured)
    == dye.sum([ledger.in_vats, ledger.in_cloth, ledger.drained])
}

fn compare(moves: [Move]) {
  play(() => {
    var room = new_room(), model = Model {}
    for move in moves {
      was_allowed = room.play(move) catch refusal {
        expect refusal.kind is :invalid
        false
      }

      expect was_allowed == model.play(move)
      expect_same(room, model)
    }
  })
}

test "any game goes as the model says" (moves: [Move; 24]) with scenarios {
  set_time_limit(5m)
  compare(moves)
}

// Few generated games get as far as this.
test "a game that fills its order goes as the model says" with scenarios {
  compare([
    :dip(0, 0, 3),
    :dip(1, 0, 3),
    :look_and_dip(1, 0, 3),
    :hand_in(0),
    :hand_in(1),
    :look_and_dip(0, 1, 3),
    :scrap(0),
    :scrap(0),
  ])
}
