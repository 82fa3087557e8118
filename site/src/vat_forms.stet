// The forms that put dye into a vat.
import calls
import editing { Draft }
import icons { Icon }
import ../../share/dye { Dye, Heat }
import ../../share/limits { vat_capacity }
import ../../src/vats { NewVat, ShownVat }
import ../../src/workshops { Summary }
import ./dye_fields { DyeFields }
import ./layout { Field, FormButtons, FormDialog }
import ./vat_views { DyeBars, Tub, describe_heat }

pub view SetUpVat(workshop_id: Text, on.close) {
  var draft = Draft<NewVat>.blank()

  <FormDialog title="Set up a vat" on.close={on.close()}>
    <form
      edits={edit @draft}
      key={workshop_id}
      on.submit={
        await Server.vats.set_up(workshop_id, form)
        on.close()
      }
    >
      <Tub bath={@draft.bath.value() else Dye {}} heat={@draft.heat.value() else :warm}/>
      <Field label="Name" value={edit @draft.name} placeholder="Madder" required autofocus/>
      <label>
        "Heat"
        <select value={edit @draft.heat}>
          for heat in Heat.all {
            <option value={heat.name}>"{heat.label}. {describe_heat(heat)}"</option>
          }
        </select>
      </label>
      <DyeFields legend="Its first bath" dye={edit @draft.bath} most={vat_capacity}/>
      <FormButtons submit="Fill the vat" on.cancel={on.close()}/>
    </form>
  </FormDialog>
}

pub view ReplaceBath(workshop_id: Text, vat: ShownVat, on.close) {
  var draft = Draft<Dye>.blank()
  live decision = calls.deciding_on(vat.revision)

  <FormDialog title="Replace the bath in {vat.name}" on.close={on.close()}>
    <form
      edits={edit @draft}
      key={vat.id}
      on.submit={
        await Server.vats.replace_bath(workshop_id, vat.id, @decision.seen, form)
        on.close()
      }
    >
      <Tub bath={@draft.value() else Dye {}} heat={vat.heat}/>
      <DyeFields legend="The new bath" dye={edit @draft} most={vat_capacity}/>
      if not vat.bath.is_empty() {
        <p class="alert warning">
          "This drains {vat.bath.in_words()}, which nobody can use again."
        </p>
      }
      <FormButtons submit="Drain and refill" on.cancel={on.close()}/>
    </form>
  </FormDialog>
}

// Draws nothing for someone who can't pour. `on.pour` gets the vat as the top-up left it.
pub view TopUpButton(workshop: Summary, vat: ShownVat, disabled: Bool = false, on.pour: ShownVat) {
  var is_pouring = false

  if not workshop.rights.may_play { return }

  supplies = workshop.supplies else return

  <button
    class="small"
    aria-label="Top up {vat.name}"
    disabled={disabled}
    on.click={@is_pouring = true}
  >
    <Icon name={icons.droplet}/>
    "Top up"
  </button>
  if @is_pouring {
    <TopUp
      workshop_id={workshop.id}
      vat={vat}
      left={supplies.dye}
      on.pour={on.pour(value)}
      on.close={@is_pouring = false}
    />
  }
}

// `left` is what remains of the apprentice's allowance.
view TopUp(workshop_id: Text, vat: ShownVat, left: Dye, on.pour: ShownVat, on.close) {
  var draft = Draft<Dye>.blank()
  live most = left.limited_to(vat_capacity.minus(vat.bath))
  live mixed = vat.bath.plus((@draft.value() else Dye {}).limited_to(@most))

  <FormDialog title="Top up {vat.name}" on.close={on.close()}>
    <form
      edits={edit @draft}
      key={vat.id}
      on.submit={
        topped_up = await Server.vats.top_up(workshop_id, vat.id, form)
        await on.pour(topped_up)
        on.close()
      }
    >
      <div class="side-by-side preview">
        <Tub bath={@mixed} heat={vat.heat}/>
        <div><small class="muted">"The bath afterward"</small><DyeBars dye={@mixed}/></div>
      </div>
      <DyeFields legend="Pour in" dye={edit @draft} most={@most}/>
      <small class="muted">
        "You have {left.in_words()} left. Once it's in, anyone can draw it."
      </small>
      <FormButtons submit="Pour it in" on.cancel={on.close()}/>
    </form>
  </FormDialog>
}
