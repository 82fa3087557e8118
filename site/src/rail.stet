// The cloths that an apprentice is working on.
import ../../src/cloths { ShownCloth }
import ../../src/workshops { Summary }
import ./addresses
import ./cloth_buttons { HandInButton }
import ./cloth_views { ClothCard, UnreservedNotice, advice_for }

pub view Rail(workshop: Summary, cloths: List<ShownCloth>) {
  <section aria-label="Your cloths">
    <header><h2>"Your cloths"</h2></header>
    if cloths.is_empty() {
      <p class="empty">"You have no cloth in hand. Pick an order, and take a cloth for it."</p>
    }
    <ul class="cards">
      for cloth in cloths {
        <ClothCard cloth={cloth} caption="Cloth {cloth.number}">
          <p class="advice">{advice_for(cloth)}</p>
          <UnreservedNotice cloth={cloth}/>
          <div class="row buttons">
            <HandInButton workshop={workshop} cloth={cloth}/>
            <a
              class="button"
              href={addresses.bench(workshop.id, cloth.id)}
              aria-label="Work on cloth {cloth.number}"
            >
              "Work on it"
            </a>
          </div>
        </ClothCard>
      }
    </ul>
  </section>
}
