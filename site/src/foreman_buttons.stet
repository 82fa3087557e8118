// What a foreman can do to a workshop as a whole.
import ../../src/workshops { Summary }
import ./allowance_fields { AllowanceFields }
import ./layout { FormButtons, FormDialog }

pub view ForemanButtons(workshop: Summary) {
  var is_raising = false

  <div class="row buttons">
    <button on.click={@is_raising = true}>"Raise the allowance"</button>
  </div>
  if @is_raising {
    <RaiseAllowance workshop={workshop} on.close={@is_raising = false}/>
  }
}

view RaiseAllowance(workshop: Summary, on.close) {
  <FormDialog title="Raise the allowance" on.close={on.close()}>
    <form
      on.submit={
        await Server.workshops.raise_allowance(workshop.id, form)
        on.close()
      }
    >
      <AllowanceFields allowance={workshop.allowance}/>
      <small class="muted">
        "These are totals for the whole game, and include what's been used."
      </small>
      <FormButtons submit="Raise it" on.cancel={on.close()}/>
    </form>
  </FormDialog>
}
