// The cloths that an apprentice is working on.
import ../../src/cloths { ShownCloth }
import ./cloth_views { ClothCard }

pub view Rail(cloths: List<ShownCloth>) {
  <section aria-label="Your cloths">
    <header><h2>"Your cloths"</h2></header>
    if cloths.is_empty() {
      <p class="empty">"You have no cloth in hand. Pick an order, and take a cloth for it."</p>
    }
    <ul class="cards">
      for cloth in cloths {
        <ClothCard cloth={cloth} caption="Cloth {cloth.number}"></ClothCard>
      }
    </ul>
  </section>
}
