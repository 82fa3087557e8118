// A workshop's floor, where everyone sees the vats and the orders.
import ../../src/cloths
import ../../src/orders
import ../../src/starter_set
import ../../src/vats
import ../../src/workshops
import ./layout { Shell }
import ./order_board { OrderBoard }
import ./rail { Rail }
import ./vat_row { VatRow }
import ./workshop_header { WorkshopHeader }

view FloorScreen(id: Text) at "/workshops/{id}" in Shell {
  live workshop = await Server.workshops.summary(id)
  live all_vats = await Server.vats.list(id)
  live all_orders = await Server.orders.list(id)
  live my_cloths = await Server.cloths.mine(id)

  <title>{@workshop.name}</title>
  <WorkshopHeader workshop={@workshop} current={:floor}/>
  if @workshop.rights.may_run and @all_vats.is_empty() and @all_orders.is_empty() {
    <div class="card heading offer">
      <p>
        "Set up your own vats and orders below, or begin with four vats and six classic shades."
      </p>
      <button class="primary" on.click={await Server.starter_set.load(id)}>
        "Load the starter set"
      </button>
    </div>
  }
  <VatRow workshop={@workshop} vats={@all_vats}/>
  if @workshop.rights.may_play { <Rail workshop={@workshop} cloths={@my_cloths}/> }
  <OrderBoard workshop={@workshop} orders={@all_orders}/>
}
