// The board where a workshop's orders are posted.
import icons { Icon }
import router
import widgets/dialog
import ../../share/limits { max_orders }
import ../../src/cloths
import ../../src/orders { ShownOrder }
import ../../src/workshops { Summary }
import ./addresses
import ./order_form { ChangeWanted, PostOrder }
import ./swatches { Recipe, Swatch }
import ./turns { is_taking_turns }

pub view OrderBoard(workshop: Summary, orders: List<ShownOrder>) {
  live on_board = orders.filter(it => it.status != :withdrawn).sorted_by(it => it.status == :filled)
  var is_posting = false

  // The form isn't in its order's card, since that moves if the order is filled meanwhile.
  var changing_id: Text? = none

  <section aria-label="Orders">
    <header>
      <h2>"Orders"</h2>
      if workshop.rights.may_run and orders.size < max_orders {
        <button on.click={@is_posting = true}><Icon name={icons.plus}/>"Post an order"</button>
      }
    </header>
    if @on_board.is_empty() { <p class="empty">"There are no orders on the board."</p> }
    <ul class="cards orders">
      for order in @on_board {
        <OrderCard workshop={workshop} order={order} on.change_wanted={@changing_id = order.id}/>
      }
    </ul>
    if @is_posting {
      <PostOrder workshop_id={workshop.id} on.close={@is_posting = false}/>
    }
    if workshop.rights.may_run
        and @on_board.first_where(it => it.id == @changing_id) is some(order) {
      <ChangeWanted workshop_id={workshop.id} order={order} on.close={@changing_id = none}/>
    }
  </section>
}

view OrderCard(workshop: Summary, order: ShownOrder, on.change_wanted) {
  live may_start = workshop.rights.may_play
    and (workshop.supplies?.cloths else 0) > 0
    and workshop.cloth_in_hand_with_turns is none
    and free_in(order) > 0

  fn withdraw() {
    detail = "No more cloth will be accepted for it. Coins that were paid stay paid."
    if await dialog.confirm("Withdraw {order.name}?", detail: detail, accept: "Withdraw it") {
      await Server.orders.withdraw(workshop.id, order.id)
    }
  }

  fn start() {
    cloth_id = await Server.cloths.start(workshop.id, order.id)
    router.push(addresses.bench(workshop.id, cloth_id))
  }

  <li class="card order" aria-label={order.name}>
    <Swatch label="Shade" dye={order.shade.target}/>
    <div class="terms">
      <div class="heading">
        <h3>{order.name}</h3>
        <span class="badge">{order.pay.with_noun("coin", "coins")}</span>
      </div>
      <Recipe shade={order.shade}/>
      if not order.reserved_by.is_empty() {
        <small class="muted holders">"Reserved by {order.reserved_by.join(", ")}"</small>
      }
      <div class="heading foot">
        <small class="muted tally">
          if is_taking_turns(workshop) {
            "{order.accepted} accepted, {order.reserved_by.size} reserved and {free_in(order)} free"
          } else {
            "{order.accepted} of {order.wanted} accepted"
          }
        </small>
        if order.status == :filled { <span class="badge success">"Filled"</span> }
        if order.status == :wanted and @may_start {
          <button class="small" aria-label="Take a cloth for {order.name}" on.click={await start()}>
            "Take a cloth"
          </button>
        }
      </div>
    </div>
    if workshop.rights.may_run {
      <div class="row running">
        <button
          class="ghost small"
          aria-label="Change how many for {order.name}"
          on.click={on.change_wanted()}
        >
          "Change how many"
        </button>
        if order.status == :wanted {
          <button
            class="ghost small"
            aria-label="Withdraw {order.name}"
            on.click={await withdraw()}
          >
            "Withdraw"
          </button>
        }
      </div>
    }
  </li>
}

// How many of the cloths that an order on the board wants are neither accepted nor reserved.
pub fn free_in(order: ShownOrder) -> Int { order.wanted - order.accepted - order.reserved_by.size }
