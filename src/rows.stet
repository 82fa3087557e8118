// The rows that the server saves. The page gets types of its own.
import server/store
import ../share/dye { Dye, Heat }
import ../share/limits { Allowance, vat_capacity }
import ../share/queue { TurnSeconds }
import ../share/shade { Shade }

pub type Title = Text
  where not it.is_blank() and it.char_count() <= 40, "Enter a name of up to 40 characters."

// One game, from the moment that a foreman opens it until it's closed.
pub data Workshop {
  name: Title,
  foreman_id: Text,
  opened_at: Moment,
  allowance: Allowance,
  shows_forecast: Bool = true,
  turn_seconds: TurnSeconds? = none,  // It's none unless turns are taken.
  is_closed: Bool = false,
  stocked: Dye = Dye {},  // all that the foreman has put into its vats
  drained: Dye = Dye {},  // and all that they've emptied out
}

// `revision` goes up with each change, so a bath that was changed and changed back still differs
// from the one that someone looked at.
pub data Vat { name: Title, heat: Heat, bath: Dye, revision: Int = 1, changed_by: Text }
  where bath.fits_in(vat_capacity)

pub fn Vat.with_bath(self, bath: Dye, changed_by: Str) -> Vat {
  require bath.fits_in(vat_capacity)

  Vat { ..self, bath, revision: @revision + 1, changed_by }
}

// Someone who has joined one workshop, and how much of their allowance they've used there.
pub data Apprentice { poured: Dye = Dye {}, is_removed: Bool = false }

pub data ApprenticeIndexes { playing: store.Index<Text> }  // by workshop

pub ApprenticeIndexes is store.Indexes<(Text, Text), Apprentice> {
  fn add_keys(edit self, key: (Text, Text), apprentice: Apprentice) {
    if not apprentice.is_removed { @playing.add(key.0) }
  }
}

pub fn Apprentice.dye_left(self, allowance: Allowance) -> Dye {
  Dye.of_each(allowance.dye).minus(@poured)
}

pub type ClothsWanted = Int where 1 <= it <= 60, "Ask for 1 to 60 cloths."
pub type Coins = Int where 1 <= it <= 99, "Pay from 1 to 99 coins."

// `pay` is for each cloth that's accepted.
pub data Order {
  name: Title,
  shade: Shade,
  wanted: ClothsWanted,
  pay: Coins,
  is_withdrawn: Bool = false,
}

pub type Stage = in_hand | accepted | scrapped

// `number` counts its owner's cloths in the workshop, from 1.
pub data Cloth {
  owner_id: Text,
  number: Int,
  order_id: Text,
  dye: Dye = Dye {},
  stage: Stage = :in_hand,
}

pub data ClothIndexes {
  owner: store.Index<(Text, Text)>,     // by workshop and apprentice
  in_hand: store.Index<(Text, Text)>,   // likewise
  accepted: store.Index<(Text, Text)>,  // by workshop and order
}

pub ClothIndexes is store.Indexes<(Text, Text), Cloth> {
  fn add_keys(edit self, key: (Text, Text), cloth: Cloth) {
    @owner.add((key.0, cloth.owner_id))
    if cloth.stage == :in_hand { @in_hand.add((key.0, cloth.owner_id)) }
    if cloth.stage == :accepted { @accepted.add((key.0, cloth.order_id)) }
  }
}

// One of the cloths that an order wants, kept for the cloth that someone has in hand. It's apart
// from the Cloth since a removal ends it, and only its owner touches a cloth.
pub data Reservation { cloth_id: Text, order_id: Text }

pub data ReservationIndexes { order: store.Index<(Text, Text)> }  // by workshop and order

pub ReservationIndexes is store.Indexes<(Text, Text), Reservation> {
  fn add_keys(edit self, key: (Text, Text), reservation: Reservation) {
    @order.add((key.0, reservation.order_id))
  }
}

// ## The logbook
// The page is sent an Event as it's saved, so keep anything private out of one.

// A vat as a change left it.
pub data VatAfter { name: Text, heat: Heat, bath: Dye }

pub type VatChange =
  | set_up
  | poured(Dye)
  | dipped(minutes: Int, drawn: Dye)
  | replaced(drained: Dye)

pub type Event = changed_vat(VatAfter, VatChange) | handed_in(order: Text, dye: Dye, pay: Int)

pub data Entry { at: Moment, person_id: Text, event: Event }

pub fn Vat.event(self, change: VatChange) -> Event {
  :changed_vat(VatAfter { name: @name, heat: @heat, bath: @bath }, change)
}
