// The page's state: the plan, and the scene that was last worked out from it.
import router
import worker
import ./link
import ./rules/plan { Plan }
import ./scene { Scene, survey }

// The plan is kept in the address. So it survives a reload, it can be sent to a friend, and the
// browser's Back button undoes a change.
live code = router.query("plan") else link.write(Plan {})
pub live plan = link.read(@code) else Plan {}
pub live is_link_broken = link.read(@code) is none

// This is replaced whole, so the map, the trails and the figures always agree with one another.
pub var scene: Scene? = none
pub live is_surveying = @scene?.plan != @plan

// What shows even before there's a scene has to wait for the next one too, or the units would mix.
pub live shown_units = @scene?.plan.units else @plan.units

// For a button, each of whose presses is a step of the history.
pub fn choose(wanted: Plan) { router.step("?plan={link.write(wanted)}") }

// For a dial or a stop. Its changes share one step, until another control is used or the pointer is
// next pressed.
pub fn adjust(control: Str, wanted: Plan) {
  router.step("?plan={link.write(wanted)}", name: control)
}

// A survey is left to finish even if the plan changes, so that the map keeps up with a long drag.
task keep_up {
  run while @is_surveying

  while @is_surveying {
    wanted = @plan
    @scene = await worker.run(() => survey(wanted)) else survey(wanted)
  }
}
