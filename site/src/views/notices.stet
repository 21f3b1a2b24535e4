// Says which stops are out of reach, and what would help.
import ../rules/outing { Miss }
import ../rules/plan { Plan }
import ../rules/steps { steepest_grade }
import ../scene { Scene }
import ../session

pub view Notices(scene: Scene) {
  <div class="notices" role="status">
    // If there's no way to start, the trailhead's own notice says it all.
    for miss in scene.problems() if miss.obstacle is not :no_start {
      <Notice miss={miss} plan={scene.plan}/>
    }
  </div>
}

view Notice(miss: Miss, plan: Plan) {
  <div class="notice">
    <h3>"The {miss.stop.name} is out of reach"</h3>
    <p>{advice(miss, plan)}</p>
    if miss.obstacle is :too_steep(needs) {
      <button class="small" on.click={session.choose(Plan { ..session.plan, grade: needs })}>
        "Allow {needs}% for the {miss.stop.name}"
      </button>
    }
  </div>
}

fn advice(miss: Miss, plan: Plan) -> Text {
  match miss.obstacle {
    :on_cliff if miss.stop is :summit => "It’s on a cliff. Turn the cliffs down."
    :on_cliff => "It’s on a cliff. Move it off, or turn the cliffs down."
    :under_water if miss.stop is :summit => "It’s in the lake. Move the lake."
    :under_water => "It’s in the lake. Move it to dry land."
    :no_start => "No trail can leave the trailhead."
    :too_steep(needs) =>
      "Every way there is steeper than {plan.grade}%. The gentlest needs {needs}%."
    :cut_off if plan.shape.cliffs == 0 =>
      "There’s no way there, even at {steepest_grade}%. Move a stop."
    :cut_off =>
      "There’s no way there, even at {steepest_grade}%. Move a stop, or turn the cliffs down."
  }
}
