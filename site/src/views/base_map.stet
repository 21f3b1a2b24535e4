// Draws the printed sheet.
import ../drawing/contour_lines { Contour }
import ../drawing/paths { map_height, map_width }
import ../drawing/sheet { Sheet }
import ../layout/contour_labels { Label }
import ../rules/units { Units }
import ./legend { ScaleBar }

pub view BaseMap(sheet: Sheet, labels: [Label], units: Units) {
  <svg
    class="sheet"
    viewBox="0 0 {map_width} {map_height}"
    role="img"
    aria-label="Contour map of the mountain"
  >
    <defs>
      <filter id="soften"><feGaussianBlur stdDeviation="70"/></filter>
      <pattern id="trees" width="1100" height="900" patternUnits="userSpaceOnUse">
        for (x, y) in [(150, 140), (690, 260), (360, 590), (930, 730)] key x {
          <circle class="tree" cx={x} cy={y} r="60"/>
        }
      </pattern>
    </defs>
    <g class="tints" filter="url(#soften)">
      for i, tint in sheet.tints key i { <path d={tint}/> }
    </g>
    <path class="woods" d={sheet.woods}/>
    <path fill="url(#trees)" d={sheet.woods}/>
    <path class="cliffs" d={sheet.cliffs}/>
    <g class="shadows" filter="url(#soften)">
      for i, shadow in sheet.shadows key i { <path d={shadow}/> }
    </g>
    <path class="stones" d={sheet.stones}/>
    <path class="hachures" d={sheet.hachures}/>
    <path class="brooks" d={sheet.brooks}/>
    <ContourLines lines={sheet.contours} labels={labels} units={units}/>
    <path class="water" d={sheet.water}/>
    <path
      class="kilometers"
      d="M10000,0V{map_height}M20000,0V{map_height}M0,2000H{map_width}M0,12000H{map_width}"
    />
    <ScaleBar units={units}/>
    // This also hides where the contours close, just off the map.
    <rect class="neatline" width={map_width} height={map_height}/>
  </svg>
}

view ContourLines(lines: [Contour], labels: [Label], units: Units) {
  for line in lines {
    <path
      class="contour"
      class.index={contour_lines.is_index(units, line.height)}
      data-height={line.height}
      d={line.path}
    />
  }
  for i, label in labels key i {
    <text
      class="contour-label"
      transform="translate({label.spot.x} {label.spot.y}) rotate({label.degrees})"
    >
      {label.height}
    </text>
  }
}
