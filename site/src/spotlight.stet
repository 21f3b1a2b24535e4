// The legs that are picked out on the map, from a finger or a row of the table.
import ./session

// `source` tells apart two fingers that name the same legs, which are positions in the itinerary.
pub data Pick { source: Text, legs: List<Size> }

// What has the pointer or the focus comes before what was pressed, which stays while she scrolls
// back to the map.
var pointed: Pick? = none
var pinned: Pick? = none

pub live legs: List<Size> = @pointed?.legs else @pinned?.legs else []

pub view PickButton(pick: Pick, children: view(), ...button) {
  <button
    aria-pressed={@pinned == pick}
    on.pointerenter={@pointed = pick}
    on.pointerleave={leave(pick)}
    on.focus={@pointed = pick}
    on.blur={leave(pick)}
    on.click={press(pick)}
    ...
  >
    children()
  </button>
}

fn leave(pick: Pick) {
  if @pointed == pick { @pointed = none }
}

fn press(pick: Pick) {
  @pinned = if @pinned == pick { none } else { pick }
  @pointed = none
}

// A leg's number means something else on the next walk.
task forget_old_walk {
  restart on session.scene?.plan

  @pointed = none
  @pinned = none
}
