// The forms that put dye into a vat.
import editing { Draft }
import ../../share/dye { Dye, Heat }
import ../../share/limits { vat_capacity }
import ../../src/vats { NewVat }
import ./dye_fields { DyeFields }
import ./layout { Field, FormButtons, FormDialog }
import ./vat_views { Tub, describe_heat }

pub view SetUpVat(workshop_id: Text, on.close) {
  var draft = Draft<NewVat>.blank()

  <FormDialog title="Set up a vat" on.close={on.close()}>
    <form
      edits={edit @draft}
      key={workshop_id}
      on.submit={
        await Server.vats.set_up(workshop_id, form)
        on.close()
      }
    >
      <Tub bath={@draft.bath.value() else Dye {}} heat={@draft.heat.value() else :warm}/>
      <Field label="Name" value={edit @draft.name} placeholder="Madder" required autofocus/>
      <label>
        "Heat"
        <select value={edit @draft.heat}>
          for heat in Heat.all {
            <option value={heat.name}>"{heat.label}. {describe_heat(heat)}"</option>
          }
        </select>
      </label>
      <DyeFields legend="Its first bath" dye={edit @draft.bath} most={vat_capacity}/>
      <FormButtons submit="Fill the vat" on.cancel={on.close()}/>
    </form>
  </FormDialog>
}
