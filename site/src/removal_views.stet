// Removing an apprentice from a workshop, and letting them back.
import widgets/dialog
import ../../src/removals { Removed }
import ../../src/standings { Standing }
import ../../src/workshops { Summary }

pub view RemoveButton(workshop: Summary, standing: Standing) {
  fn remove() {
    // The standings can change order while the question is open.
    person_id = copy standing.id
    detail =
      "They can still watch, and what they did stays. You can let them back if a place is free."
    if await dialog.confirm(
      "Remove {standing.name}?",
      detail: detail,
      accept: "Remove them",
      is_destructive: true,
    ) {
      await Server.removals.remove(workshop.id, person_id)
    }
  }

  <button class="ghost small" aria-label="Remove {standing.name}" on.click={await remove()}>
    "Remove"
  </button>
}

// Draws nothing if the list is empty.
pub view RemovedList(workshop: Summary, people: List<Removed>) {
  if people.is_empty() { return }

  <section aria-label="Removed">
    <header><h2>"Removed"</h2></header>
    <ul class="list removed">
      for person in people {
        <li>
          <div>{person.name}</div>
          if workshop.rights.may_run {
            <button
              class="small"
              aria-label="Let {person.name} back"
              on.click={await Server.removals.let_back(workshop.id, person.id)}
            >
              "Let back"
            </button>
          }
        </li>
      }
    </ul>
  </section>
}

// Draws nothing unless the reader has been removed.
pub view RemovedNotice(workshop: Summary) {
  if workshop.rights.is_removed {
    <p class="alert warning" role="status">
      "You've been removed from this workshop. You can still watch."
    </p>
  }
}
