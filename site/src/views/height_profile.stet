// The chart stretches to fit its box, so its words and badges are HTML, which keeps its shape.
import ../drawing/axes { Axes }
import ../rules/profile { Profile }
import ../wording
import ./markers { StopIcon }

pub view HeightProfile(profile: Profile?) {
  <section class="profile" aria-label="Height profile">
    <header>
      <h2>"Height profile"</h2>
    </header>
    if profile is some(walk) {
      <Chart profile={walk}/>
    } else {
      <p class="no-walk">"There’s no walk to show yet."</p>
    }
  </section>
}

view Chart(profile: Profile) {
  live axes = Axes(profile)
  live line = @axes.line(profile)

  <div class="chart">
    <Ticks axes={@axes}/>
    <svg
      viewBox="0 0 100 100"
      preserveAspectRatio="none"
      role="img"
      aria-label="Height against distance"
    >
      <path class="ground" d="{@line}V100H0Z"/>
      <path class="skyline" d={@line}/>
    </svg>
    for i, (stop, position) in profile.stops key i {
      <span
        class="stop stop-{stop.name}"
        title={stop.label}
        style.left="{@axes.across(position.walked)}%"
        style.top="{@axes.down(position.height)}%"
      >
        <StopIcon stop={stop}/>
      </span>
    }
  </div>
}

view Ticks(axes: Axes) {
  for height in axes.height_ticks() {
    <div class="height-tick" style.top="{axes.down(F64(height))}%">
      <span>{wording.meters(height)}</span>
    </div>
  }
  for meters in axes.distance_ticks() {
    <div class="distance-tick" style.left="{axes.across(F64(meters))}%">
      <span>{wording.short_kilometers(meters)}</span>
    </div>
  }
}
