// Keeps the map still while a stop is held. Each move changes the plan, and that could take away
// the warning above the map, rewrap the totals, or shorten a page that's scrolled to its end.
import page
import ./rules/stops { Stop }
import ./session

// The page as it was when she took hold.
pub data Layout { is_link_broken: Bool, masthead_height: F64, page_height: F64 }

pub var layout: Layout? = none

// Each finger can hold a stop.
var held = Set<Stop>()

pub fn take_hold(stop: Stop) {
  @held.add(stop)
  if @layout is none {
    @layout = Layout {
      is_link_broken: session.is_link_broken,
      masthead_height: height_of(".masthead"),
      page_height: height_of(".page"),
    }
  }
}

pub fn let_go(stop: Stop) {
  @held.swap_remove(stop)
  if @held.is_empty() { @layout = none }
}

fn height_of(selector: Str) -> F64 { page.rect(selector)?.height else panic("it's always drawn") }
