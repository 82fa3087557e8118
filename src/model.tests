// One workshop as NOTES.md and README.md describe it, in plain lists. It shares no code with the
// server, which games.tests compares it with. Vats, orders, cloths and apprentices are known by
// their positions.

// Red, yellow and blue.
pub type Units = [Int; 3]

pub const no_dye: Units = [0, 0, 0]

fn plus(a: Units, b: Units) -> Units { [a[0] + b[0], a[1] + b[1], a[2] + b[2]] }
fn minus(a: Units, b: Units) -> Units { [a[0] - b[0], a[1] - b[1], a[2] - b[2]] }

// `is_seen` says which apprentices have looked at it since it last changed. A turn is 30 seconds.
pub data Vat {
  name: Text,
  half_time: Int,
  bath: Units,
  is_seen: [Bool; 3] = [true; 3],
  queue: List<Int> = [],
  seconds_left: Int = 30,
}

fn Vat.drop_from_queue(edit self, who: Int) {
  if @queue.first() == who { @seconds_left = 30 }
  @queue.retain(other => other != who)
}

fn Vat.tick(edit self) {
  holder = @queue.first() else return
  @seconds_left -= 1
  if @seconds_left == 0 { @drop_from_queue(holder) }
}

// Each order's tolerance is 3.
pub data Order {
  name: Text,
  target: Units,
  wanted: Int,
  pay: Int,
  accepted: Int = 0,
  is_withdrawn: Bool = false,
}

pub fn Order.status(self) -> Str {
  if @is_withdrawn { return "withdrawn" }
  if @accepted == @wanted { "filled" } else { "wanted" }
}

pub fn Order.verdict(self, dye: Units) -> Str {
  over = minus(dye, @target)
  if over.any(units => units > 3) { return "too_dark" }
  if over.any(units => units < -3) { "needs_more" } else { "matches" }
}

pub data Cloth {
  owner: Int,
  order: Int,
  dye: Units = no_dye,
  stage: Text = "in_hand",
  is_reserved: Bool = false,
}

pub data Player { name: Text, poured: Units = no_dye, coins: Int = 0, is_out: Bool = false }

pub type Move =
  | look(who: Int, vat: Int)
  | pour(who: Int, vat: Int, dye: Units)
  | take_cloth(who: Int, order: Int)
  | dip(cloth: Int, vat: Int, minutes: Int)
  | hand_in(cloth: Int)
  | change_order(cloth: Int, order: Int)
  | scrap(cloth: Int)
  | replace(vat: Int, bath: Units)
  | withdraw(order: Int)
  | ask_for(order: Int, total: Int)
  | raise(dye: Int, cloths: Int)
  | remove(who: Int)
  | let_back(who: Int)
  | queue(who: Int, vat: Int)
  | leave(who: Int, vat: Int)
  | wait(seconds: Int)
  | close

// `barred` is the refusal that someone gets once they've been removed.
pub type Answer = done | refused | barred | new_bath(Units)

pub data Shop {
  vats: List<Vat>,
  orders: List<Order>,
  dye_allowed: Int,
  cloths_allowed: Int,
  players: List<Player> = [Player { name: "Ann" }, Player { name: "Bo" }],
  cloths: List<Cloth> = [],
  stocked: Units = no_dye,
  drained: Units = no_dye,
  logbook: List<Text> = [],
  takes_turns: Bool = false,
  is_closed: Bool = false,
}

// Counts and logs the vats that it was given.
pub fn Shop.open(edit self) {
  for vat in copy @vats {
    @stocked = plus(@stocked, vat.bath)
    @logbook.push("Fay set up, leaving {words(vat.bath)} in {vat.name}")
  }
}

pub fn words(units: Units) -> Text { "{units[0]}/{units[1]}/{units[2]}" }

pub fn Shop.cloths_left(self, who: Int) -> Int {
  @cloths_allowed - @cloths.count(cloth => cloth.owner == who)
}

pub fn Shop.dye_left(self, who: Int) -> Units { minus([@dye_allowed; 3], @players[who].poured) }

pub fn Shop.play(edit self, move: Move) -> Answer {
  if not @is_closed and @player_of(move) is some(who) and @players[who].is_out { return :barred }
  if not @allows(move) { return :refused }
  match move {
    :look(who, vat) => @vats[vat].is_seen[who] = true
    :pour(who, vat, dye) => {
      @players[who].poured = plus(@players[who].poured, dye)
      @set_bath(vat, plus(@vats[vat].bath, dye), "{@players[who].name} poured {words(dye)}")
    }
    :take_cloth(who, order) => @cloths.push(Cloth { owner: who, order, is_reserved: @takes_turns })
    :dip(cloth, vat, minutes) => return @dip(cloth, vat, minutes)
    :hand_in(cloth) => @hand_in(cloth)
    :change_order(cloth, order) => {
      @cloths[cloth].order = order
      @cloths[cloth].is_reserved = @takes_turns
    }
    :scrap(cloth) => {
      @cloths[cloth].stage = "scrapped"
      @cloths[cloth].is_reserved = false
    }
    :replace(vat, bath) => {
      @drained = plus(@drained, @vats[vat].bath)
      @stocked = plus(@stocked, bath)
      @set_bath(vat, bath, "Fay drained {words(@vats[vat].bath)}")
    }
    :withdraw(order) => {
      @orders[order].is_withdrawn = true
      @end_reservations(it => it.order == order)
    }
    :ask_for(order, total) => @orders[order].wanted = total
    :raise(dye, cloths) => {
      @dye_allowed = dye
      @cloths_allowed = cloths
    }
    :remove(who) => {
      @players[who].is_out = true
      @end_reservations(it => it.owner == who)
      for edit vat in @vats { vat.drop_from_queue(who) }
    }
    :let_back(who) => @players[who].is_out = false
    :queue(who, vat) => if not @vats[vat].queue.has(who) {
      for edit other in @vats { other.drop_from_queue(who) }
      @vats[vat].queue.push(who)
    }
    :leave(who, vat) => @vats[vat].drop_from_queue(who)
    :wait(seconds) => for edit vat in @vats {
      for _ in 0..seconds { vat.tick() }
    }
    :close => {
      @is_closed = true
      @end_reservations(_ => true)
      for edit vat in @vats { vat.queue.clear() }
    }
  }

  :done
}

fn Shop.end_reservations(edit self, is_ended: fn(Cloth) -> Bool) {
  for edit cloth in @cloths {
    if is_ended(cloth) { cloth.is_reserved = false }
  }
}

// It's none for the foreman's moves, and for a look, which anyone may take.
fn Shop.player_of(self, move: Move) -> Int? {
  match move {
    :pour(who, _, _) | :take_cloth(who, _) | :queue(who, _) | :leave(who, _) => who
    :dip(cloth, _, _) | :hand_in(cloth) | :change_order(cloth, _) | :scrap(cloth) =>
      @cloths[cloth].owner
    else => none
  }
}

fn Shop.allows(self, move: Move) -> Bool {
  if @is_closed { return move is :look(_, _) | :wait(_) }
  if @takes_turns and not @turns_allow(move) { return false }
  match move {
    :pour(who, vat, dye) => dye != no_dye
      and minus(@dye_left(who), dye).all(units => units >= 0)
      and plus(@vats[vat].bath, dye).all(units => units <= 300)
    :take_cloth(who, order) => @cloths_left(who) > 0 and @is_wanted(order)
    :dip(cloth, _, _) => @verdict_in_play(cloth) is "needs_more" | "matches"
    :hand_in(cloth) => @verdict_in_play(cloth) == "matches"
    :change_order(cloth, order) => @cloths[cloth].stage == "in_hand" and @is_wanted(order)
    :scrap(cloth) => @cloths[cloth].stage == "in_hand"
    :replace(_, bath) => bath.all(units => units <= 300)
    // No two of a shop's orders share a name, so that never stops one from being raised.
    :ask_for(order, total) => not @orders[order].is_withdrawn
      and total
        >= @cloths.count(it => it.order == order and (it.is_reserved or it.stage == "accepted"))
    :raise(dye, cloths) => dye >= @dye_allowed and cloths >= @cloths_allowed
    :queue(_, _) | :leave(_, _) => @takes_turns
    :look(_, _) | :withdraw(_) | :remove(_) | :let_back(_) | :wait(_) | :close => true
  }
}

// What a move needs besides, where turns are taken.
fn Shop.turns_allow(self, move: Move) -> Bool {
  match move {
    :pour(who, vat, _) => @vats[vat].queue.first() == who
    :dip(cloth, vat, _) =>
      @cloths[cloth].is_reserved and @vats[vat].queue.first() == @cloths[cloth].owner
    :hand_in(cloth) => @cloths[cloth].is_reserved
    :take_cloth(who, order) =>
      @has_room(who, order) and not @cloths.any(it => it.owner == who and it.stage == "in_hand")
    :change_order(cloth, order) => @has_room(@cloths[cloth].owner, order)
      and @orders[order].verdict(@cloths[cloth].dye) != "too_dark"
    else => true
  }
}

fn Shop.has_room(self, who: Int, order: Int) -> Bool {
  others = @cloths.count(it => it.is_reserved and it.order == order and it.owner != who)
  @orders[order].accepted + others < @orders[order].wanted
}

fn Shop.is_wanted(self, order: Int) -> Bool { @orders[order].status() == "wanted" }

// It's "" if the cloth is finished with, or its order is.
fn Shop.verdict_in_play(self, cloth: Int) -> Text {
  Cloth { order, dye, stage, .. } = @cloths[cloth]
  if stage == "in_hand" and @is_wanted(order) { @orders[order].verdict(dye) } else { "" }
}

fn Shop.dip(edit self, cloth: Int, vat: Int, minutes: Int) -> Answer {
  (who, bath) = (@cloths[cloth].owner, @vats[vat].bath)
  if not @vats[vat].is_seen[who] { return :new_bath(bath) }
  var drawn = no_dye
  for i in 0..3 {
    drawn[i] = bath[i] * minutes / (minutes + @vats[vat].half_time)
  }

  if drawn == no_dye { return :refused }
  @cloths[cloth].dye = plus(@cloths[cloth].dye, drawn)
  if @verdict_in_play(cloth) == "too_dark" { @cloths[cloth].is_reserved = false }
  @vats[vat].drop_from_queue(who)
  @set_bath(
    vat,
    minus(bath, drawn),
    "{@players[who].name} drew {words(drawn)} in {minutes} minutes",
  )
  :done
}

fn Shop.hand_in(edit self, cloth: Int) {
  @cloths[cloth].stage = "accepted"
  @cloths[cloth].is_reserved = false
  Cloth { owner, order, dye, .. } = @cloths[cloth]
  @orders[order].accepted += 1
  @players[owner].coins += @orders[order].pay
  @logbook.push(
    "{@players[owner].name} handed in {words(dye)} as {@orders[order].name} for {@orders[order].pay}"
  )
}

fn Shop.set_bath(edit self, vat: Int, bath: Units, take deed: Text) {
  @vats[vat].bath = bath
  @vats[vat].is_seen = [false; 3]
  @logbook.push("{deed}, leaving {words(bath)} in {@vats[vat].name}")
}
