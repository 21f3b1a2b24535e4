// The map, with the trails laid over the printed sheet.
import ../drawing/paths { map_height, map_width }
import ../scene { Scene }
import ./base_map { BaseMap }

pub view HikingMap(scene: Scene) {
  <div class="layers">
    <BaseMap sheet={scene.sheet}/>
    <svg class="overlay" viewBox="0 0 {map_width} {map_height}" role="group" aria-label="Trails">
      for leg in scene.outing.legs key leg.to {
        <path class="casing" d={paths.through(leg.trail)}/>
        <path class="trail" data-to={leg.to.name} d={paths.through(leg.trail)}/>
      }
    </svg>
  </div>
}
