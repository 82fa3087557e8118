// The fields in which a foreman sets the allowance.
import ../../share/limits { Allowance }
import ./layout { Field }

pub view AllowanceFields(allowance: Allowance) {
  <fieldset>
    <legend>"Each apprentice's allowance"</legend>
    <div class="side-by-side">
      <Field label="Units of each color" name="dye" type="number" value={allowance.dye} required/>
      <Field label="Cloths" name="cloths" type="number" value={allowance.cloths} required/>
    </div>
  </fieldset>
}
