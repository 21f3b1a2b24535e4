// The map, with the trails and the stops laid over the printed sheet.
import browser
import extra/zoomable { Zoom, Zoomable }
import ../drawing/paths { map_height, map_width }
import ../hiker
import ../layout/captions
import ../layout/map_layout { MapLayout, markers_on }
import ../layout/patches { Extent }
import ../layout/scaling { percent_across, percent_down, scale_of }
import ../rules/legs { Leg }
import ../rules/stops { Stop }
import ../scene { Scene }
import ../spotlight
import ../viewport
import ./base_map { BaseMap }
import ./markers { StopMarker }
import ./numbers { LegNumbers }

pub view HikingMap(scene: Scene) {
  var zoom = Zoom.new()

  // These are measured, since they depend on the window and on its fonts.
  var width = 0.0
  var measures = Map<Stop, Extent>()

  live markers = markers_on(scene)
  live sides =
    captions.arrange(@markers, @measures, viewport.screen, scale_of(@width * @zoom.scale))
  live layout = MapLayout(scene, @markers, @sides, viewport.screen)

  <figure class="map">
    <Zoomable label="Hiking map" most={4.0} zoom={edit @zoom}>
      <div
        id="map"
        class="layers"
        class.picking={not spotlight.legs.is_empty()}
        style.--zoom={@zoom.scale}
        on.mount={ResizeObserver(_ => @width = F64(element.offset_width)).observe(element)}
      >
        <BaseMap sheet={scene.sheet} labels={@layout.labels} units={scene.plan.units}/>
        <svg class="overlay" viewBox="0 0 {map_width} {map_height}" role="img" aria-label="Trails">
          <pattern
            id="hatching"
            width="240"
            height="240"
            patternUnits="userSpaceOnUse"
            patternTransform="rotate(45)"
          >
            <rect class="wash" width="240" height="240"/>
            <rect class="stripe" width="50" height="240"/>
          </pattern>
          <path class="beyond" fill="url(#hatching)" d={scene.beyond_reach}/>
          <Trails scene={scene}/>
        </svg>
        <LegNumbers scene={scene} numbers={@layout.numbers}/>
        for marker in @markers {
          <StopMarker
            scene={scene}
            marker={marker}
            side={@sides[marker.stop]}
            on.measure={@measures[marker.stop] = value}
          />
        }
        <Hiker/>
      </div>
    </Zoomable>
    <figcaption id="map-hint">
      "Drag the trailhead, the lake or the hut to move it, or select one and use the arrow keys."
    </figcaption>
  </figure>
}

// The direct way home is drawn under the way out, and is wider, so both show where they share
// ground.
view Trails(scene: Scene) {
  for i, leg in scene.trails() key i {
    <path
      class="casing"
      class.picked={scene.leg_on(i, spotlight.legs) is not none}
      d={paths.through(leg.trail)}
    />
  }

  // A trail is keyed by its course, so a changed one starts over.
  for i, leg in reverse scene.trails() key paths.through(leg.trail) + leg.to.name {
    <g class.picked={scene.leg_on(i, spotlight.legs) is not none}>
      <Trail leg={leg} position={i}/>
    </g>
  }
}

// The way out is pegged out at once, and the red line then grows along the pegs.
view Trail(leg: Leg, position: Int) {
  live course = paths.through(leg.trail)

  if leg.to is :trailhead {
    <path class="trail home" data-to={leg.to.name} d={@course}/>
  } else {
    <path class="pegs" d={@course}/>
    <path
      class="trail"
      data-to={leg.to.name}
      d={@course}
      pathLength="1"
      style.--position={position}
    />
  }
}

view Hiker() {
  if hiker.position is some(here) {
    <span
      class="hiker"
      style.left="{percent_across(here.x)}%"
      style.top="{percent_down(here.y)}%"
    ></span>
  }
}
