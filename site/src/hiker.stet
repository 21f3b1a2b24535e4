// The little hiker who shows the same place on the map and on the height profile.
import ./rules/profile { Position }
import ./session

// A walk of any length plays in this many milliseconds.
const playing_time = 16_000.0

// This is measured as a Position's is, and is none until she's put on the trail.
pub var walked: F64? = none
pub var is_walking = false

live length = session.scene?.profile?.end().walked else 0.0

pub live position: Position? = if @walked is some(distance) {
  session.scene?.profile?.after(distance)
} else {
  none
}

pub fn stand_at(distance: F64) {
  @is_walking = false
  @walked = distance.clamp(0.0, @length)
}

pub fn set_off() {
  if (@walked else @length) >= @length { @walked = 0.0 }
  @is_walking = true
}

pub fn rest() { @is_walking = false }

task walk {
  run while @is_walking

  var last_frame = await Window.next_frame()
  while @walked is some(distance) and distance < @length {
    now = await Window.next_frame()

    // A hidden tab gets no frames, and she shouldn't leap ahead when it's shown again.
    @walked = min(distance + @length * min(now - last_frame, 250.0) / playing_time, @length)
    last_frame = now
  }

  @is_walking = false
}

// Her place on one trail means nothing on the next.
task leave_old_trail {
  restart on session.scene?.plan

  @is_walking = false
  @walked = none
}
