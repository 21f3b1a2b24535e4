// The chart stretches to fit its box, so its words and badges are HTML, which keeps its shape.
import icons { Icon }
import ../drawing/axes { Axes }
import ../hiker
import ../rules/profile { Position, Profile }
import ../rules/units { Units }
import ../wording
import ./stop_icon { StopIcon }

pub view HeightProfile(profile: Profile?, units: Units) {
  <section class="profile" aria-label="Height profile">
    <header>
      <h2>"Height profile"</h2>
      if profile is not none {
        <p class="readout">
          if hiker.position is some(here) {
            {describe(here, units)}
          } else {
            "Point at it to find the place on the map."
          }
        </p>
        <button
          class="small"
          on.click={if hiker.is_walking { hiker.rest() } else { hiker.set_off() }}
        >
          if hiker.is_walking {
            <Icon name={icons.pause}/>"Rest"
          } else {
            <Icon name={icons.play}/>"Walk it"
          }
        </button>
      }
    </header>
    if profile is some(walk) {
      <Chart profile={walk} units={units}/>
    } else {
      <p class="no-walk">"There’s no walk to show yet."</p>
    }
  </section>
}

view Chart(profile: Profile, units: Units) {
  live axes = Axes(profile)
  live line = @axes.line(profile)

  <div class="chart">
    <Ticks axes={@axes} units={units}/>
    <svg
      viewBox="0 0 100 100"
      preserveAspectRatio="none"
      role="img"
      aria-label="Height against distance"
    >
      <path class="ground" d="{@line}V100H0Z"/>
      <path class="skyline" d={@line}/>
    </svg>
    for i, (stop, position) in profile.stops key i {
      <span
        class="stop stop-{stop.name}"
        title={stop.label}
        style.left="{@axes.across(position.walked)}%"
        style.top="{@axes.down(position.height)}%"
      >
        <StopIcon stop={stop}/>
      </span>
    }
    if hiker.position is some(here) {
      <span
        class="hiker"
        style.left="{@axes.across(here.walked)}%"
        style.top="{@axes.down(here.height)}%"
      ></span>
    }
    <Scrubber length={@axes.length} units={units}/>
  </div>
}

// An unseen slider lies over the chart, so that keys and fingers can move the hiker too.
view Scrubber(length: Int, units: Units) {
  <input
    type="range"
    aria-label="Place along the walk"
    aria-valuetext={hiker.position.map(here => describe(here, units))}
    min="0"
    max={length}
    step="10"
    value={(hiker.walked else 0.0).to_int_clamped().round_down(10)}
    on.input={hiker.stand_at(F64(value))}
    on.pointermove={if not hiker.is_walking { hiker.stand_at(F64(length) * event.x / event.width) }}
  />
}

fn describe(here: Position, units: Units) -> Text {
  distance = wording.distance(units, rounded(here.walked / 10.0))
  time = wording.walking_time(rounded(here.minutes))
  height = wording.height(units, rounded(here.height))
  "{distance} · {time} · {height} · {wording.slope(rounded(here.percent))}"
}

fn rounded(amount: F64) -> Int { amount.round().to_int_clamped() }

view Ticks(axes: Axes, units: Units) {
  for height in axes.height_ticks() {
    <div class="height-tick" style.top="{axes.down(F64(height))}%">
      <span>{wording.height(units, height)}</span>
    </div>
  }
  for walked in axes.distance_ticks() {
    <div class="distance-tick" style.left="{axes.across(F64(walked))}%">
      <span>{wording.short_distance(units, walked)}</span>
    </div>
  }
}
