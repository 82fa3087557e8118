// The fields for choosing an amount of each color.
import editing { Draft }
import ../../share/dye { Color, Dye, Units }

pub view DyeFields(legend: Str, edit dye: Draft<Dye>, most: Dye) {
  <fieldset class="dye-fields">
    <legend>{legend}</legend>
    <UnitsField color={:red} units={edit @dye.red} most={most.red}/>
    <UnitsField color={:yellow} units={edit @dye.yellow} most={most.yellow}/>
    <UnitsField color={:blue} units={edit @dye.blue} most={most.blue}/>
  </fieldset>
}

// The slider is for a pointer. The Tab key goes to the number field beside it.
view UnitsField(color: Color, edit units: Draft<Units>, most: Int) {
  <div class="units {color.name}">
    <span aria-hidden="true">{color.label}</span>
    <input
      type="range"
      tabindex="-1"
      aria-label="{color.label} slider"
      min="0"
      max="{most}"
      value={@units.value() else 0}
      on.input={@units.set(value)}
    />
    <input
      type="number"
      aria-label={color.label}
      min="0"
      max="{most}"
      value={edit @units}
      required
    />
  </div>
}
