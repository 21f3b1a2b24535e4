// The sliders that shape the mountain and the walk.
import icons { Icon }
import ../rules/mountain { Shape }
import ../rules/plan { Plan }
import ../rules/steps { gentlest_grade, steepest_grade }
import ../session

pub view WalkDials() {
  live plan = session.plan

  <Dial
    label="Steepest grade"
    setting={@plan.grade}
    least={gentlest_grade}
    most={steepest_grade}
    reading="{@plan.grade}%"
    on.turn={session.adjust("grade", Plan { ..@plan, grade: value })}
  />
  <Dial
    label="Sharp turns"
    setting={@plan.dislike}
    reading={turn_words(@plan.dislike)}
    on.turn={session.adjust("dislike", Plan { ..@plan, dislike: value })}
  />
}

pub view MountainDials() {
  live shape = session.plan.shape

  <Dial
    label="Height"
    setting={@shape.height}
    reading={height_words(@shape.height)}
    on.turn={reshape("height", Shape { ..@shape, height: value })}
  />
  <Dial
    label="Ridges"
    setting={@shape.ridges}
    reading={ridge_words(@shape.ridges)}
    on.turn={reshape("ridges", Shape { ..@shape, ridges: value })}
  />
  <Dial
    label="Cliffs"
    setting={@shape.cliffs}
    reading={amount_words(@shape.cliffs)}
    on.turn={reshape("cliffs", Shape { ..@shape, cliffs: value })}
  />
  <Dial
    label="Loose rock"
    setting={@shape.scree}
    reading={amount_words(@shape.scree)}
    on.turn={reshape("scree", Shape { ..@shape, scree: value })}
  />
  <button on.click={raise_another()}><Icon name={icons.dices}/>"Another mountain"</button>
}

fn raise_another() {
  shape = Shape { ..session.plan.shape, seed: Random.below(mountain.seed_count) }
  session.choose(Plan { ..session.plan, shape })
}

fn reshape(dial: Str, shape: Shape) { session.adjust(dial, Plan { ..session.plan, shape }) }

// A browser knows whether a finger is scrolling by the time that it has moved this many pixels.
const slack = 16.0

// A slider jumps to a finger as it lands, though it may have come to scroll the page. So the
// setting that's `wanted` waits until the finger lifts or slides sideways.
type Touch = absent | landed(start: PointerEvent, wanted: Int) | sliding(from: Int) | scrolling

view Dial(label: Str, setting: Int, reading: Str, least: Int = 0, most: Int = 10, on.turn: Int) {
  var touch = Touch.absent

  fn turn_to(wanted: Int) {
    if wanted != setting { on.turn(wanted) }
  }

  fn land(event: PointerEvent) {
    if not (event.touch or event.pen) {
      @touch = :absent
    } else if @touch is :absent {
      @touch = :landed(event, setting)
    }
  }

  fn hear(wanted: Int) {
    match @touch {
      :landed(start, _) => @touch = :landed(start, wanted)
      :scrolling => return
      :absent | :sliding(_) => on.turn(wanted)
    }
  }

  fn slide(event: PointerEvent) {
    :landed(start, wanted) = @touch else return
    (across, down) = (event.client_x - start.client_x, event.client_y - start.client_y)
    if event.id == start.id and across.abs() > max(down.abs(), slack) {
      @touch = :sliding(setting)
      turn_to(wanted)
    }
  }

  fn lift() {
    if @touch is :landed(_, wanted) { turn_to(wanted) }
    @touch = :absent
  }

  // The slider may go on following a finger that the browser has taken over, until it lifts.
  fn give_way() {
    if @touch is :sliding(from) { turn_to(from) }
    @touch = :scrolling
  }

  <label class="dial">
    <span>{label}</span>
    <span class="reading">{reading}</span>
    <input
      type="range"
      aria-label={label}
      aria-valuetext={reading}
      min={least}
      max={most}
      value={setting}
      on.input={hear(value)}
      on.pointerdown={land(event)}
      on.pointermove={slide(event)}
      on.pointerup={lift()}
      on.pointercancel={give_way()}
      on.touchend={@touch = :absent}
      on.touchcancel={@touch = :absent}
    />
  </label>
}

table turn_words(dial: Int) -> Str {
  0..=1 => "don’t mind"
  2..=4 => "if they help"
  5..=7 => "rather not"
  else  => "hate them"
}

table height_words(dial: Int) -> Str {
  0..=2 => "foothill"
  3..=7 => "alpine"
  else  => "towering"
}

table ridge_words(dial: Int) -> Str {
  0..=1 => "smooth"
  2..=4 => "rolling"
  5..=7 => "ribbed"
  else  => "deeply cut"
}

table amount_words(dial: Int) -> Str {
  0     => "none"
  1..=4 => "some"
  5..=7 => "plenty"
  else  => "all over"
}
