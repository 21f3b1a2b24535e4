// Finds room on the map for all that's written over it. Each thing gives way to those before it:
//
// 1. A marker stands on its stop.
// 2. Its caption takes one of its sides, in `captions.arrange`.
// 3. Each leg's number keeps clear of those, in `leg_numbers.arrange`.
// 4. A contour's label is left out if any of them would hide it, in `Labels.in_the_clear`.
//
// The sides are chosen again whenever the map is resized or zoomed. The rest is slower, so it's a
// step of its own, which the page only repeats for another scene, other sides or another screen.
import ../names
import ../rules/stops { Stop }
import ../scene { Scene }
import ./clutter { Clutter }
import ./contour_labels { Label, label_reach }
import ./leg_numbers { Number }
import ./markers { Marker, Screen, Side }

pub fn markers_on(scene: Scene) -> List<Marker> {
  scene.captions.map((stop, sides) => Marker {
    stop,
    place: scene.places.at(stop),
    name: if stop is :summit { names.of_mountain(scene.plan.shape.seed) } else { stop.label },
    notes: notes_on(scene, stop),
    sides,
  })
}

fn notes_on(scene: Scene, stop: Stop) -> List<Text> {
  var notes = List<Text>()
  if scene.plan.route.skips(stop) { notes.push("skipped") }
  if scene.is_missed(stop) { notes.push("out of reach") }
  notes
}

// The numbers go by their legs' positions.
pub data MapLayout { numbers: Map<Size, Number>, labels: List<Label> }

pub fn MapLayout.new(
  scene: Scene,
  markers: [Marker],
  sides: Map<Stop, Side>,
  screen: Screen,
) -> MapLayout {
  var clutter = Clutter(markers, sides, screen)
  numbers = leg_numbers.arrange(scene.trails(), edit clutter)
  labels = scene.sheet.labels.in_the_clear(spot => clutter.hides(spot, label_reach))
  MapLayout { numbers, labels }
}
