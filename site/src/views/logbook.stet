// The walk in figures: its totals, and a table of its legs.
import fields
import extra/data_table
import ../rules/legs { Leg }
import ../rules/units { Units }
import ../spotlight { Pick, PickButton }
import ../wording

pub view Totals(legs: [Leg], units: Units) {
  <dl class="totals">
    <div>
      <dt>"Distance"</dt><dd>{wording.distance(units, legs.sum(leg => leg.hundredths))}</dd>
    </div>
    <div><dt>"Climb"</dt><dd>{wording.height(units, legs.sum(leg => leg.ascent))}</dd></div>
    <div><dt>"Walking time"</dt><dd>{wording.walking_time(legs.sum(leg => leg.minutes))}</dd></div>
    <div><dt>"Switchbacks"</dt><dd>{legs.sum(leg => leg.switchbacks)}</dd></div>
  </dl>
}

pub data Row {
  position: Size,
  name: Text,
  distance: Text,
  up: Text,
  down: Text,
  steepest: Text,
  switchbacks: Int,
  time: Text,
}

pub Row is fields.Fields

fn Row.new(position: Size, leg: Leg, units: Units) -> Row {
  Row {
    position,
    name: "{position + 1}. {leg.from.label} → {leg.to.label}",
    distance: wording.distance(units, leg.hundredths),
    up: wording.height(units, leg.ascent),
    down: wording.height(units, leg.descent),
    steepest: "{leg.steepest_percent.to_fixed(1)}%",
    switchbacks: leg.switchbacks,
    time: wording.walking_time(leg.minutes),
  }
}

// The legs only make sense in the order that they're walked, so no column sorts.
fn figure(field: Str, label: Str) -> data_table.Column {
  data_table.column(field, label, sortable: false, numeric: true)
}

// It's the same pace in both.
table pace(units: Units) -> Str {
  :kilometers => "15 minutes a kilometer, plus 10 for each 100 m up and 3 for each 100 m down"
  :miles      => "about 24 minutes a mile, plus 30 for each 1,000 ft up and 9 for each 1,000 ft down"
}

pub view LegTable(legs: [Leg], units: Units) {
  live columns = [
    data_table.column("name", "Leg", sortable: false),
    figure("distance", "Distance"),
    figure("up", "Up"),
    figure("down", "Down"),
    figure("steepest", "Steepest step"),
    figure("switchbacks", "Switchbacks"),
    figure("time", "Time"),
  ]
  live rows = List.filled_by(legs.size, i => Row(i, legs[i], units))
  live table = data_table.table(@rows, row => row.name, @columns)

  <data_table.Table
    class="leg-table"
    table={@table}
    label="Legs of the walk"
    empty="There are no legs, since none of the chosen stops is within reach."
  >
    view cell(row, field) {
      if field == "name" {
        // As a `row-link`, it covers its whole row.
        <PickButton pick={Pick { source: "table", legs: [row.position] }} class="plain row-link">
          {row.name}
        </PickButton>
      } else {
        {@table.cell_text(row, field)}
      }
    }
  </data_table.Table>
  <p class="pace">
    "Times allow {pace(units)}, and "
    "half as long again on loose rock. A switchback is a turn that’s sharper than a right angle."
  </p>
}
