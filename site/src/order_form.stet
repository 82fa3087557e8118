// The form in which a foreman mixes a shade and posts an order for it.
import editing { Draft }
import ../../share/dye { Dye }
import ../../share/shade { deepest_shade }
import ../../src/orders { NewOrder }
import ./dye_fields { DyeFields }
import ./layout { Field, FormButtons, FormDialog }
import ./swatches { Swatch }

pub view PostOrder(workshop_id: Text, on.close) {
  var draft = Draft<NewOrder>.blank()

  <FormDialog title="Post an order" on.close={on.close()}>
    <form
      edits={edit @draft}
      key={workshop_id}
      on.submit={
        await Server.orders.post(workshop_id, form)
        on.close()
      }
    >
      <Swatch label="Shade" dye={@draft.shade.target.value() else Dye {}}/>
      <Field label="Name" value={edit @draft.name} placeholder="Lincoln green" required autofocus/>
      <DyeFields legend="Shade" dye={edit @draft.shade.target} most={Dye.of_each(deepest_shade)}/>
      <div class="side-by-side">
        <Field label="Tolerance" type="number" value={edit @draft.shade.tolerance} required/>
        <Field label="Cloths wanted" type="number" value={edit @draft.wanted} required/>
        <Field label="Coins for each" type="number" value={edit @draft.pay} required/>
      </div>
      <small class="muted">
        "The tolerance is how many units over or under each color may be."
      </small>
      <FormButtons submit="Post it" on.cancel={on.close()}/>
    </form>
  </FormDialog>
}
