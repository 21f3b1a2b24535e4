// The key to the map's symbols, and its scale.
import ../drawing/contour_lines
import ../drawing/scale_plate
import ../rules/units { Units }
import ../wording

pub view Legend(units: Units) {
  <ul class="legend">
    <Entry label="Trail"><path class="key-trail" d="M2,14 20,11 7,6 26,2"/></Entry>
    <Entry label="{wording.height(units, contour_lines.interval(units))} contours">
      <path class="key-contours" d="M1,5Q14,-2 27,5M1,10Q14,3 27,10M1,15Q14,8 27,15"/>
    </Entry>
    <Entry label="Cliff">
      <rect class="key-rock" y="3" width="28" height="10" rx="4"/>
      <path class="key-hachures" d="M4,3v9m3,-8v10m3,-12v9m3,-7v10m3,-11v9m3,-8v10m3,-12v9m3,-7v9"/>
    </Entry>
    <Entry label="Loose rock">
      <path class="key-stones" d="M3,5h0m3,7h0m3,-9h0m2,6h0m4,4h0m1,-8h0m4,4h0m3,-6h0m2,9h0"/>
    </Entry>
    <Entry label="Woods"><rect class="key-woods" y="1" width="28" height="14" rx="4"/></Entry>
    <Entry label="Out of reach">
      <path class="key-beyond" d="M1,14 10,2M7,14 16,2M13,14 22,2M19,14 28,2"/>
    </Entry>
    <Entry label="Direct way home"><path class="key-home" d="M1,8H28"/></Entry>
  </ul>
}

view Entry(label: Str, children: view()) {
  <li><svg viewBox="0 0 28 16" aria-hidden="true">children()</svg>{label}</li>
}

// This is drawn on the map, in decimeters, so that it stays true at any zoom.
pub view ScaleBar(units: Units) {
  (length, label) = scale_plate.bar(units)

  <g class="scale" transform="translate({scale_plate.inset} {scale_plate.inset})">
    <rect class="plate" width={scale_plate.width(units)} height={scale_plate.height} rx="100"/>
    <path d="M650,700l220,620l-220,-170l-220,170z"/>
    <text x="650" y="600">"N"</text>
    <rect class="bar" x="1500" y="950" width={length} height="200"/>
    <path class="fifths" d="M1500,1050h{length}" pathLength="5"/>
    <text x="1500" y="700">"0"</text>
    <text x={1_500.0 + length} y="700">{label}</text>
  </g>
}
