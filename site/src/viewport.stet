// The kind of screen that the page is on, which sets the size of what's written over the map.
import page
import ./layout/markers { Screen }

pub var screen = current_screen()

// The style sheets change at the same width.
fn current_screen() -> Screen {
  if Window.matches_media("(width < 40rem)") { :phone } else { :wide }
}

task follow_window {
  loop {
    await Window.wait_for(["resize"])
    @screen = current_screen()
  }
}
