// What an apprentice can do with a cloth, apart from dipping it.
import icons { Icon }
import router
import widgets/dialog
import widgets/toasts
import ../../share/shade { Verdict }
import ../../src/cloths { ShownCloth }
import ../../src/orders { ShownOrder }
import ../../src/workshops { Summary }
import ./addresses
import ./cloth_views { VerdictBadge, as_seen, is_in_play }
import ./layout { FormDialog }
import ./order_board { free_in }
import ./swatches { Recipe, Swatch }
import ./turns { is_taking_turns }

// Draws nothing unless the cloth would be accepted.
pub view HandInButton(workshop: Summary, cloth: ShownCloth) {
  if is_in_play(cloth) and cloth.verdict == :matches {
    <button
      class="primary"
      aria-label="Hand in cloth {cloth.number}"
      on.click={await hand_in(workshop.id, cloth)}
    >
      <Icon name={icons.check}/>
      "Hand it in"
    </button>
  }
}

fn hand_in(workshop_id: Text, cloth: ShownCloth) {
  await Server.cloths.hand_in(workshop_id, as_seen(cloth))
  pay = cloth.order.pay.with_noun("coin", "coins")
  toasts.show("{cloth.order.name} was accepted. You've earned {pay}.", kind: :success)
  router.return_to(addresses.floor(workshop_id))
}

pub view ScrapButton(workshop: Summary, cloth: ShownCloth) {
  fn scrap() {
    seen = as_seen(cloth)
    detail = "You won't get the cloth or its dye back."
    if await dialog.confirm(
      "Scrap this cloth?",
      detail: detail,
      accept: "Scrap it",
      is_destructive: true,
    ) {
      await Server.cloths.scrap(workshop.id, seen)
      router.return_to(addresses.floor(workshop.id))
    }
  }

  <button class="ghost" on.click={await scrap()}>"Scrap"</button>
}

pub view ChangeOrderButton(workshop: Summary, cloth: ShownCloth) {
  var is_choosing = false

  <button on.click={@is_choosing = true}>"Change order"</button>
  if @is_choosing {
    <OrderPicker workshop={workshop} cloth={cloth} on.close={@is_choosing = false}/>
  }
}

view OrderPicker(workshop: Summary, cloth: ShownCloth, on.close) {
  live all_orders = Server.orders.list(workshop.id)
  live takes_turns = is_taking_turns(workshop)

  fn choose(order_id: Text) {
    await Server.cloths.change_order(workshop.id, as_seen(cloth), order_id)
    await on.close()
  }

  <FormDialog
    title={
      if cloth.lacks_reservation {
        "Move it to an order with room"
      } else {
        "Dye it for another order"
      }
    }
    on.close={on.close()}
  >
    if @all_orders is some(loaded) {
      others = choices_for(cloth, loaded, @takes_turns)
      if others.is_empty() {
        <p class="empty">
          if @takes_turns {
            "No other order has room for a cloth of this shade."
          } else {
            "No other order wants a cloth."
          }
        </p>
      }
      <ul class="list">
        for order in others {
          <li>
            <button
              class="plain choice"
              aria-label="Dye it for {order.name}"
              on.click={await choose(order.id)}
            >
              <Swatch label="Shade" dye={order.shade.target}/>
              <div>
                <b>"{order.name}, {order.pay.with_noun("coin", "coins")}"</b>
                <Recipe shade={order.shade}/>
              </div>
              <VerdictBadge verdict={order.shade.judge(cloth.dye)}/>
            </button>
          </li>
        }
      </ul>
    }
    <footer><button on.click={on.close()}>"Cancel"</button></footer>
  </FormDialog>
}

// The orders that the cloth could move to, with the most promising first. Its own is among them if
// it needs a new reservation.
fn choices_for(cloth: ShownCloth, board: [ShownOrder], takes_turns: Bool) -> List<ShownOrder> {
  others = board.filter(order => {
    is_a_move = order.id != cloth.order.id or cloth.lacks_reservation
    can_reserve = free_in(order) > 0 and order.shade.judge(cloth.dye) != :too_dark
    order.status == :wanted and is_a_move and (can_reserve or not takes_turns)
  })

  others.sorted_by(order => rank_of(order.shade.judge(cloth.dye)))
}

table rank_of(verdict: Verdict) -> Int {
  :matches    => 0
  :needs_more => 1
  :too_dark   => 2
}
