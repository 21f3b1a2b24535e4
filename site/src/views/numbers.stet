// Each leg's number on the map, with an arrow for the way that it's walked.
import ../layout/leg_numbers { Number }
import ../layout/scaling { percent_across, percent_down }
import ../scene { Scene }
import ../spotlight

pub view LegNumbers(scene: Scene, numbers: Map<Size, Number>) {
  for position, leg in scene.trails() key position {
    number = numbers.get(position) else continue
    picked = scene.leg_on(position, spotlight.legs)

    // A leg of the same way back borrows its trail's number while it's picked out.
    shown = picked else position
    <LegNumber
      number={if shown == position { number } else { number.turned_round() }}
      position={shown}
      is_home={leg.to is :trailhead}
      is_faded={picked is none and not spotlight.legs.is_empty()}
    />
  }
}

view LegNumber(number: Number, position: Size, is_home: Bool, is_faded: Bool) {
  <svg
    class="leg-number"
    class.homeward={is_home}
    class.faded={is_faded}
    data-leg={position + 1}
    aria-hidden="true"
    style.left="{percent_across(number.x)}%"
    style.top="{percent_down(number.y)}%"
  >
    <line x2={number.stem_x} y2={number.stem_y}/>
    <g class="tag" transform="translate({number.stem_x} {number.stem_y})">
      <path class="arrow" d="M16,0 5,-7.5V7.5Z" transform="rotate({number.heading.to_degrees()})"/>
      <circle r="8"/>
      <text>{position + 1}</text>
    </g>
  </svg>
}
