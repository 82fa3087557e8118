// The drying line, where everyone's cloths hang beside their targets.
import ../../src/cloths
import ../../src/queues
import ../../src/rows { Stage }
import ../../src/workshops
import ./cloth_views { ClothCard }
import ./layout { Shell }
import ./workshop_header { WorkshopHeader }

view LineScreen(id: Text) at "/workshops/{id}/line" in Shell {
  live workshop = await Server.workshops.summary(id)
  live all_queues = await Server.queues.list(id)
  live all_cloths = await Server.cloths.all(id)

  <title>"Drying line, {@workshop.name}"</title>
  <WorkshopHeader workshop={@workshop} queues={@all_queues} current={:line}/>
  if @all_cloths.is_empty() { <p class="empty">"Nobody has taken a cloth yet."</p> }
  for stage in Stage.all {
    at_stage = @all_cloths.filter(cloth => cloth.stage == stage)
    if at_stage.is_empty() { continue }
    <section aria-label={heading_for(stage)}>
      <header><h2>"{heading_for(stage)} ({at_stage.size})"</h2></header>
      <ul class="cards">
        for cloth in at_stage {
          <ClothCard cloth={cloth} caption="{cloth.owner}'s cloth {cloth.number}"></ClothCard>
        }
      </ul>
    </section>
  }
}

table heading_for(stage: Stage) -> Str {
  :in_hand  => "Being dyed"
  :accepted => "Accepted"
  :scrapped => "Scrapped"
}
