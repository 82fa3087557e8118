// What a foreman can do to a workshop as a whole.
import widgets/dialog
import ../../src/workshops { Summary }
import ./allowance_fields { AllowanceFields }
import ./layout { FormButtons, FormDialog }

pub view ForemanButtons(workshop: Summary) {
  var is_raising = false

  fn close() {
    detail = "Nobody can pour, dip or hand in a cloth after that, and it can't be opened again."
    if await dialog.confirm(
      "Close {workshop.name}?",
      detail: detail,
      accept: "Close it for good",
      is_destructive: true,
    ) {
      await Server.workshops.close(workshop.id)
    }
  }

  <div class="row buttons">
    <button on.click={@is_raising = true}>"Raise the allowance"</button>
    <button on.click={await close()}>"Close the workshop"</button>
  </div>
  if @is_raising {
    <RaiseAllowance workshop={workshop} on.close={@is_raising = false}/>
  }
}

view RaiseAllowance(workshop: Summary, on.close) {
  <FormDialog title="Raise the allowance" on.close={on.close()}>
    // allow(unchecked-edit): An allowance is never lowered, so this can't undo another raise.
    <form
      on.submit={
        await Server.workshops.raise_allowance(workshop.id, form)
        on.close()
      }
    >
      <AllowanceFields allowance={workshop.allowance}/>
      <small class="muted">
        "These are totals for the whole game, and include what's been used."
      </small>
      <FormButtons submit="Raise it" on.cancel={on.close()}/>
    </form>
  </FormDialog>
}
