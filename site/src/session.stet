// The page's state: the plan, and the scene that was last worked out from it.
import worker
import ./rules/plan { Plan }
import ./scene { Scene, survey }

pub var plan = Plan {}

// This is replaced whole, so the map, the trails and the figures always agree with one another.
pub var scene: Scene? = none
pub live is_surveying = @scene?.plan != @plan

pub fn choose(wanted: Plan) { @plan = wanted }

// A survey is left to finish even if the plan changes, so that the map keeps up with a long drag.
task keep_up {
  run while @is_surveying

  while @is_surveying {
    wanted = @plan
    @scene = await worker.run(() => survey(wanted)) else survey(wanted)
  }
}
