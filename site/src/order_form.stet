// The forms in which a foreman posts an order, and changes how many cloths it wants.
import editing { Draft }
import ../../share/dye { Dye }
import ../../share/shade { deepest_shade }
import ../../src/orders { NewOrder, ShownOrder }
import ./dye_fields { DyeFields }
import ./layout { Field, FormButtons, FormDialog }
import ./swatches { Swatch }

pub view PostOrder(workshop_id: Text, on.close) {
  var draft = Draft<NewOrder>.blank()

  <FormDialog title="Post an order" on.close={on.close()}>
    <form
      edits={edit @draft}
      key={workshop_id}
      on.submit={
        await Server.orders.post(workshop_id, form)
        on.close()
      }
    >
      <Swatch label="Shade" dye={@draft.shade.target.value() else Dye {}}/>
      <Field label="Name" value={edit @draft.name} placeholder="Lincoln green" required autofocus/>
      <DyeFields legend="Shade" dye={edit @draft.shade.target} most={Dye.of_each(deepest_shade)}/>
      <div class="side-by-side">
        <Field label="Tolerance" type="number" value={edit @draft.shade.tolerance} required/>
        <Field label="Cloths wanted" type="number" value={edit @draft.wanted} required/>
        <Field label="Coins for each" type="number" value={edit @draft.pay} required/>
      </div>
      <small class="muted">
        "The tolerance is how many units over or under each color may be."
      </small>
      <FormButtons submit="Post it" on.cancel={on.close()}/>
    </form>
  </FormDialog>
}

pub view ChangeWanted(workshop_id: Text, order: ShownOrder, on.close) {
  var draft = Draft.of(order.wanted)

  <FormDialog title="Change how many for {order.name}" on.close={on.close()}>
    <form
      edits={edit @draft}
      key={order.id}
      on.submit={
        // If someone else has just given the same number, sending it would be stopped as a clash.
        if @draft.value() != order.wanted {
          await Server.orders.change_wanted(workshop_id, order.id, form)
        }
        on.close()
      }
    >
      <Field label="Cloths wanted" type="number" value={edit @draft} required autofocus/>
      <small class="muted">
        "Give the new total, from 1 to 60, including any that are already accepted."
      </small>
      <FormButtons submit="Change it" on.cancel={on.close()}/>
    </form>
  </FormDialog>
}
