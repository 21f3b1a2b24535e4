// The list of stops, to skip and to put in order, and the choice of an ending.
import extra/sortable { Sortable }
import ../rules/itinerary { Ending }
import ../rules/plan { Plan }
import ../rules/route { Order, Route, lake_first }
import ../rules/stops { Stop }
import ../session
import ./stop_icon { StopIcon }

pub view StopList() {
  live route = session.plan.route

  // The automatic order depends on the land, so it's only a guess until the first survey is done.
  live order = if session.scene is some(scene) {
    @route.order(scene.terrain, scene.places)
  } else {
    @route.own_order else lake_first
  }

  fn reorder(move: sortable.Move<Stop>) {
    var stops = @order.stops()
    move.apply(edit stops, stop => stop)
    moved = Order.of(stops) else panic("a move keeps every stop")
    if moved != @order { choose(Route { ..@route, own_order: moved }) }
  }

  <div class="stops">
    <Sortable
      items={@order.stops()}
      id={stop => stop}
      name={stop => stop.label}
      label="Stops, in walking order"
      on.move={reorder(value)}
    >
      view row(stop) { <StopChoice route={@route} stop={stop}/> }
    </Sortable>
    // It isn't `disabled`, since it would then lose the focus as it's pressed.
    <button
      class="small"
      aria-disabled={@route.own_order is none}
      on.click={if @route.own_order is not none { choose(Route { ..@route, own_order: none }) }}
    >
      "Automatic order"
    </button>
  </div>
}

view StopChoice(route: Route, stop: Stop) {
  <label class="choice choice-{stop.name}" class.skipped={route.skips(stop)}>
    <input
      type="checkbox"
      aria-label="Visit the {stop.name}"
      checked={not route.skips(stop)}
      disabled={route.toggled(stop) is none}
      on.change={choose(route.toggled(stop) else return)}
    />
    <StopIcon stop={stop}/>
    <span>{stop.label}</span>
  </label>
}

fn choose(route: Route) { session.choose(Plan { ..session.plan, route }) }

pub view Endings() {
  <fieldset class="endings" aria-label="Ending">
    for ending in Ending.all {
      <label>
        <input
          type="radio"
          name="ending"
          checked={session.plan.ending == ending}
          on.change={session.choose(Plan { ..session.plan, ending })}
        />
        {ending.label}
      </label>
    }
  </fieldset>
}
