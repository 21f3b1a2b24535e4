// The button that moves a stop, by a drag or the arrow keys. Its styles are in markers.css.
import page
import ../holding
import ../layout/scaling
import ../rules/grid { Point }
import ../rules/stops { Stop }
import ../session

// How many points a marker moves for an arrow key while Shift is held.
const long_nudge = 5

// `place` is where the drag began. X and y are where it has got to, in survey points.
type Grip { last: PointerEvent, place: Point, x: F64, y: F64 }

pub view Handle(stop: Stop, place: Point, children: view(), ...button) {
  var grip: Grip? = none

  fn move_to(target: Point) {
    moved = session.plan.with_stop(stop, target)
    if moved != session.plan { session.adjust(stop.name, moved) }
  }

  fn grab(event: PointerEvent) {
    if event.button != 0 or @grip is not none { return }
    @grip = Grip { last: event, place, x: F64(place.x), y: F64(place.y) }
    holding.take_hold(stop)
  }

  // The pointer's travel is measured in the window, so scrolling or zooming moves no stop.
  fn drag(event: PointerEvent) {
    held = @grip else return
    if event.id != held.last.id { return }
    map = page.rect("#map") else return
    (dx, dy) = scaling.in_points(
      (event.client_x - held.last.client_x) / map.width,
      (event.client_y - held.last.client_y) / map.height,
    )
    (x, y) = (held.x + dx, held.y + dy)
    @grip = Grip { ..held, last: event, x, y }
    move_to(Point.nearest(x, y))
  }

  fn let_go() {
    @grip = none
    holding.let_go(stop)
  }

  fn put_back() {
    if @grip is some(held) { move_to(held.place) }
    let_go()
  }

  fn press(event: KeyEvent) {
    if event.key == "Escape" { put_back() }
    if event.alt or event.ctrl or event.meta { return }  // These are the browser's, as Back is.
    (dx, dy) = arrow(event.key) else return
    event.prevent_default()
    event.stop_propagation()
    distance = if event.shift { long_nudge } else { 1 }
    move_to(Point.nearest(F64(place.x + dx * distance), F64(place.y + dy * distance)))
  }

  <button
    class.held={@grip is not none}
    aria-label="Move the {stop.name}"
    aria-describedby="map-hint"
    on.pointerdown={
      // Otherwise the map would pan too.
      event.stop_propagation()
      grab(event)
    }
    on.pointermove={drag(event)}
    on.pointerup={let_go()}
    on.pointercancel={put_back()}
    on.keydown={press(event)}
    ...
  >
    children()
  </button>
}

table arrow(key: Str) -> (Int, Int)? {
  "ArrowLeft"  => (-1, 0)
  "ArrowRight" => (1, 0)
  "ArrowUp"    => (0, -1)
  "ArrowDown"  => (0, 1)
  else         => none
}
