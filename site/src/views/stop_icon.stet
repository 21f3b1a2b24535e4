// Each stop's symbol, which is the same on the map, on the profile and in the list of stops.
import icons { Icon }
import ../rules/stops { Stop }

pub view StopIcon(stop: Stop) {
  match stop {
    :trailhead => <Icon name={icons.footprints}/>
    :lake => <Icon name={icons.droplet}/>
    :hut => <Icon name={icons.house}/>
    :summit => <Icon name={icons.mountain}/>
  }
}
