// Draws the printed sheet.
import ../drawing/contour_lines { Contours }
import ../drawing/paths { map_height, map_width }
import ../drawing/sheet { Sheet }

pub view BaseMap(sheet: Sheet) {
  <svg
    class="sheet"
    viewBox="0 0 {map_width} {map_height}"
    role="img"
    aria-label="Contour map of the mountain"
  >
    <path class="scree" d={sheet.scree}/>
    <ContourLines contours={sheet.contours}/>
    <path class="cliffs" d={sheet.cliffs}/>
    <path class="water" d={sheet.water}/>
  </svg>
}

view ContourLines(contours: Contours) {
  for line in contours.lines {
    <path
      class="contour"
      class.index={contour_lines.is_index(line.meters)}
      data-meters={line.meters}
      d={line.path}
    />
  }
  for i, label in contours.labels key i {
    <text
      class="contour-label"
      transform="translate({label.spot.x} {label.spot.y}) rotate({label.degrees})"
    >
      {label.meters}
    </text>
  }
}
