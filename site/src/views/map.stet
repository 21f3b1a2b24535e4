// The map, with the trails and the stops laid over the printed sheet.
import browser
import extra/zoomable { Zoom, Zoomable }
import ../layout/captions { Caption }
import ../drawing/contour_lines { label_reach }
import ../layout/leg_numbers { Clutter }
import ../drawing/paths { map_height, map_width }
import ../layout/patches { Extent }
import ../rules/grid { columns }
import ../rules/legs { Leg }
import ../rules/stops { Stop }
import ../scene { Scene }
import ../spotlight
import ./base_map { BaseMap }
import ./markers { Hiker, Marker }
import ./numbers { LegNumbers, markers_on }

pub view HikingMap(scene: Scene) {
  var zoom = Zoom.new()

  // These are measured, since they depend on the window and on its fonts.
  var width = 0.0
  var extents = Map<Stop, Extent>()

  live sides = captions.arrange(
    captions_on(scene, @extents),
    numbers.screen.handle,
    @width * @zoom.scale / F64(columns - 1),
  )
  live footprints = markers_on(scene, @sides)
  live placed = leg_numbers.arrange(scene.trails(), @footprints, numbers.screen)
  live clutter = Clutter(@footprints, @placed.values(), numbers.screen)
  live labels = scene.sheet.contours.clear_labels(spot => @clutter.hides(spot, label_reach))

  <figure class="map">
    <Zoomable label="Hiking map" most={4.0} zoom={edit @zoom}>
      <div
        id="map"
        class="layers"
        class.picking={not spotlight.legs.is_empty()}
        style.--zoom={@zoom.scale}
        on.mount={ResizeObserver(_ => @width = F64(element.offset_width)).observe(element)}
      >
        <BaseMap sheet={scene.sheet} labels={@labels} units={scene.plan.units}/>
        <svg class="overlay" viewBox="0 0 {map_width} {map_height}" role="img" aria-label="Trails">
          <pattern
            id="hatching"
            width="240"
            height="240"
            patternUnits="userSpaceOnUse"
            patternTransform="rotate(45)"
          >
            <rect class="wash" width="240" height="240"/>
            <rect class="stripe" width="50" height="240"/>
          </pattern>
          <path class="beyond" fill="url(#hatching)" d={scene.beyond_reach}/>
          <Trails scene={scene}/>
        </svg>
        <LegNumbers scene={scene} numbers={@placed}/>
        for stop, side in @sides {
          <Marker scene={scene} stop={stop} side={side} on.measure={@extents[stop] = value}/>
        }
        <Hiker/>
      </div>
    </Zoomable>
    <figcaption id="map-hint">
      "Drag the trailhead, the lake or the hut to move it, or select one and use the arrow keys."
    </figcaption>
  </figure>
}

// A caption takes no room until it has been measured.
fn captions_on(scene: Scene, extents: Map<Stop, Extent>) -> List<Caption> {
  scene.captions.map((stop, sides) => Caption {
    stop,
    place: scene.places.at(stop),
    sides,
    extent: extents.get(stop) else Extent { width: 0.0, height: 0.0 },
  })
}

// The direct way home is drawn under the way out, and is wider, so both show where they share
// ground.
view Trails(scene: Scene) {
  for i, leg in scene.trails() key i {
    <path
      class="casing"
      class.picked={scene.leg_on(i, spotlight.legs) is not none}
      d={paths.through(leg.trail)}
    />
  }

  // A trail is keyed by its course, so a changed one starts over.
  for i, leg in reverse scene.trails() key paths.through(leg.trail) + leg.to.name {
    <g class.picked={scene.leg_on(i, spotlight.legs) is not none}>
      <Trail leg={leg} position={i}/>
    </g>
  }
}

// The way out is pegged out at once, and the red line then grows along the pegs.
view Trail(leg: Leg, position: Int) {
  live course = paths.through(leg.trail)

  if leg.to is :trailhead {
    <path class="trail home" data-to={leg.to.name} d={@course}/>
  } else {
    <path class="pegs" d={@course}/>
    <path
      class="trail"
      data-to={leg.to.name}
      d={@course}
      pathLength="1"
      style.--position={position}
    />
  }
}
