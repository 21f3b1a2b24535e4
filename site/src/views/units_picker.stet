// The choice of kilometers or miles.
import ../rules/plan { Plan }
import ../rules/units { Units }
import ../session

pub view UnitsPicker() {
  <fieldset class="units" aria-label="Units">
    for units in Units.all {
      <label>
        <input
          type="radio"
          name="units"
          checked={session.plan.units == units}
          on.change={session.choose(Plan { ..session.plan, units })}
        />
        {label(units)}
      </label>
    }
  </fieldset>
}

table label(units: Units) -> Str {
  :kilometers => "Kilometers"
  :miles      => "Miles"
}
