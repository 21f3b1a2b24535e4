// The stops on the map. They're HTML, so that they keep their size on any screen and at any zoom.
import browser
import ../layout/markers { Marker, Side }
import ../layout/patches { Extent }
import ../layout/scaling { percent_across, percent_down }
import ../scene { Scene }
import ../session
import ../wording
import ./handle { Handle }
import ./stop_icon { StopIcon }

pub view StopMarker(scene: Scene, marker: Marker, side: Side, on.measure: Extent) {
  // A marker follows the plan, and not the scene, so that it never lags behind the pointer.
  live place = session.plan.place_of(marker.stop) else marker.place

  stop = marker.stop

  <div
    class="marker marker-{stop.name}"
    class.missed={scene.is_missed(stop)}
    class.skipped={scene.plan.route.skips(stop)}
    style.--across={percent_across(F64(@place.x))}
    style.--down={percent_down(F64(@place.y))}
  >
    if stop is :summit {
      <span class="peak"></span>
    } else {
      <Handle stop={stop} place={@place} class="plain handle">
        <span class="face"><StopIcon stop={stop}/></span>
      </Handle>
    }
    <span class="pin">
      <span
        class="caption caption-{side.name}"
        on.mount={ResizeObserver(_ => on.measure(extent_of(element))).observe(element)}
      >
        <b>{marker.name}</b>
        <span class="altitude">
          {wording.altitude(scene.plan.units, scene.terrain.heights.at(@place))}
        </span>
        for note in marker.notes { <i>{note}</i> }
      </span>
    </span>
  </div>
}

// The browser rounds these, so a pixel is added to be safe.
fn extent_of(caption: HTMLElement) -> Extent {
  Extent { width: F64(caption.offset_width + 1), height: F64(caption.offset_height + 1) }
}
