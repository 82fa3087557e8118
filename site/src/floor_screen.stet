// A workshop's floor, where everyone sees the vats and the orders.
import ../../src/cloths
import ../../src/orders
import ../../src/queues
import ../../src/starter_set
import ../../src/vats
import ../../src/workshops
import ./layout { Field, Shell }
import ./order_board { OrderBoard }
import ./rail { Rail }
import ./vat_row { VatRow }
import ./workshop_header { WorkshopHeader }

view FloorScreen(id: Text) at "/workshops/{id}" in Shell {
  live workshop = await Server.workshops.summary(id)
  live all_vats = await Server.vats.list(id)
  live all_queues = await Server.queues.list(id)
  live all_orders = await Server.orders.list(id)
  live my_cloths = await Server.cloths.mine(id)

  <title>{@workshop.name}</title>
  <WorkshopHeader workshop={@workshop} queues={@all_queues} current={:floor}/>
  if @workshop.rights.may_run and @all_vats.is_empty() and @all_orders.is_empty() {
    <StarterSetOffer workshop_id={id}/>
  }
  <VatRow workshop={@workshop} vats={@all_vats} queues={@all_queues}/>
  if @workshop.rights.may_play { <Rail workshop={@workshop} cloths={@my_cloths}/> }
  <OrderBoard workshop={@workshop} orders={@all_orders}/>
}

view StarterSetOffer(workshop_id: Text) {
  <form class="card offer" on.submit={await Server.starter_set.load(workshop_id, form)}>
    <p>"Set up your own vats and orders below, or begin with four vats and six classic shades."</p>
    <Field
      label="Lots"
      name="lots"
      type="number"
      value={1}
      aria-describedby="lots-advice"
      required
    />
    <small id="lots-advice" class="muted">
      "Load one lot for every four apprentices. With more lots, each order wants more cloths."
    </small>
    <footer><button class="primary">"Load the starter set"</button></footer>
  </form>
}
