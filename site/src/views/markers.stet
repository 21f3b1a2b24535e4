// The stops on the map. They're HTML, so that they keep their size on any screen and at any zoom.
import browser
import icons { Icon }
import page
import ../rules/grid { Point }
import ../rules/stops { Stop }
import ../layout/markers { Marker, Side }
import ../layout/patches { Extent }
import ../layout/scaling { percent_across, percent_down }
import ../hiker
import ../holding
import ../scene { Scene }
import ../session
import ../wording

// How many points a marker moves for an arrow key while Shift is held.
const long_nudge = 5

pub view StopMarker(scene: Scene, marker: Marker, side: Side, on.measure: Extent) {
  // A marker follows the plan, and not the scene, so that it never lags behind the pointer.
  live place = session.plan.place_of(marker.stop) else marker.place

  stop = marker.stop

  <div
    class="marker marker-{stop.name}"
    class.missed={scene.is_missed(stop)}
    class.skipped={scene.plan.route.skips(stop)}
    style.--across={percent_across(F64(@place.x))}
    style.--down={percent_down(F64(@place.y))}
  >
    if stop is :summit { <span class="peak"></span> } else { <Handle stop={stop} place={@place}/> }
    <span class="pin">
      <span
        class="caption caption-{side.name}"
        on.mount={ResizeObserver(_ => on.measure(extent_of(element))).observe(element)}
      >
        <b>{marker.name}</b>
        <span class="altitude">
          {wording.altitude(scene.plan.units, scene.terrain.heights.at(@place))}
        </span>
        for note in marker.notes { <i>{note}</i> }
      </span>
    </span>
  </div>
}

// The browser rounds these, so a pixel is added to be safe.
fn extent_of(caption: HTMLElement) -> Extent {
  Extent { width: F64(caption.offset_width + 1), height: F64(caption.offset_height + 1) }
}

pub view Hiker() {
  if hiker.position is some(here) {
    <span
      class="hiker"
      style.left="{percent_across(here.x)}%"
      style.top="{percent_down(here.y)}%"
    ></span>
  }
}

pub view StopIcon(stop: Stop) {
  match stop {
    :trailhead => <Icon name={icons.footprints}/>
    :lake => <Icon name={icons.droplet}/>
    :hut => <Icon name={icons.house}/>
    :summit => <Icon name={icons.mountain}/>
  }
}

// `place` is where the drag began. X and y are where it has got to, in survey points.
type Grip { last: PointerEvent, place: Point, x: F64, y: F64 }

view Handle(stop: Stop, place: Point) {
  var grip: Grip? = none

  fn move_to(target: Point) {
    moved = session.plan.with_stop(stop, target)
    if moved != session.plan { session.adjust(stop.name, moved) }
  }

  fn grab(event: PointerEvent) {
    if event.button != 0 or @grip is not none { return }
    @grip = Grip { last: event, place, x: F64(place.x), y: F64(place.y) }
    holding.take_hold(stop)
  }

  // The pointer's travel is measured in the window, so scrolling or zooming moves no stop.
  fn drag(event: PointerEvent) {
    held = @grip else return
    if event.id != held.last.id { return }
    map = page.rect("#map") else return
    (dx, dy) = scaling.in_points(
      (event.client_x - held.last.client_x) / map.width,
      (event.client_y - held.last.client_y) / map.height,
    )
    (x, y) = (held.x + dx, held.y + dy)
    @grip = Grip { ..held, last: event, x, y }
    move_to(Point.nearest(x, y))
  }

  fn let_go() {
    @grip = none
    holding.let_go(stop)
  }

  fn put_back() {
    if @grip is some(held) { move_to(held.place) }
    let_go()
  }

  fn press(event: KeyEvent) {
    if event.key == "Escape" { put_back() }
    if event.alt or event.ctrl or event.meta { return }  // These are the browser's, as Back is.
    (dx, dy) = arrow(event.key) else return
    event.prevent_default()
    event.stop_propagation()
    distance = if event.shift { long_nudge } else { 1 }
    move_to(Point.nearest(F64(place.x + dx * distance), F64(place.y + dy * distance)))
  }

  <button
    class="plain handle"
    class.held={@grip is not none}
    aria-label="Move the {stop.name}"
    aria-describedby="map-hint"
    on.pointerdown={
      // Otherwise the map would pan too.
      event.stop_propagation()
      grab(event)
    }
    on.pointermove={drag(event)}
    on.pointerup={let_go()}
    on.pointercancel={put_back()}
    on.keydown={press(event)}
  >
    <span class="face"><StopIcon stop={stop}/></span>
  </button>
}

table arrow(key: Str) -> (Int, Int)? {
  "ArrowLeft"  => (-1, 0)
  "ArrowRight" => (1, 0)
  "ArrowUp"    => (0, -1)
  "ArrowDown"  => (0, 1)
  else         => none
}
