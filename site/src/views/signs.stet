// The yellow signposts.
import ../rules/signposts { Finger }
import ../rules/stops { Stop }
import ../rules/units { Units }
import ../scene { Scene }
import ../spotlight { Pick, PickButton }
import ../wording

pub view Signposts(scene: Scene) {
  <div class="posts">
    for post in scene.signposts {
      <article class="post" data-at={post.at.name}>
        <h3>
          "{post.at.label} "
          <span>
            {wording.altitude(scene.plan.units, scene.terrain.heights.at(scene.places.at(post.at)))}
          </span>
        </h3>
        <ul>
          for finger in post.fingers {
            <FingerBoard post={post.at} finger={finger} units={scene.plan.units}/>
          }
        </ul>
        if post.fingers.is_empty() { <p>"No trail leaves from here."</p> }
      </article>
    }
  </div>
}

view FingerBoard(post: Stop, finger: Finger, units: Units) {
  live pick = Pick { source: "{post.name} to {finger.to.name}", legs: finger.legs }

  <li>
    <PickButton
      pick={@pick}
      class="plain finger"
      class.back={finger.points_back}
      data-to={finger.to.name}
    >
      <b class="place">{finger.to.label}</b>
      <b class="time">{wording.walking_time(finger.minutes)}</b>
      <span class="legs">{leg_numbers(finger)}</span>
      <span class="distance">{wording.distance(units, finger.hundredths)}</span>
    </PickButton>
  </li>
}

fn leg_numbers(finger: Finger) -> Text {
  numbers = finger.legs.sorted().map(position => "{position + 1}")
  "{if numbers.size == 1 { "leg" } else { "legs" }} {numbers.join(" + ")}"
}
