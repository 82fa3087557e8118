// Pieces of fabric, drawn in the color of their dye.
import ../../share/dye { Dye }
import ../../share/shade { Shade }
import ./paint

// A sample with a pinked edge. Its label says the amounts, for anyone who can't see the color.
pub view Swatch(label: Str, dye: Dye, ...div) {
  live color = paint.of_cloth(dye)

  <div
    class="swatch"
    role="img"
    aria-label="{label}: {dye.in_words()}"
    style.background-color="rgb({@color.r} {@color.g} {@color.b})"
    ...
  ></div>
}

pub view Recipe(shade: Shade) {
  <p class="recipe">
    "{shade.target.in_words()} "
    <span class="muted">"±{shade.tolerance}"</span>
  </p>
}
