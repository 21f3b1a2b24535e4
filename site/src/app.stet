import site
import ./views/logbook { LegTable, Totals }
import ./views/signs { Signposts }
import ./session
import ./views/dials { MountainDials, WalkDials }
import ./views/map { HikingMap }

const config = site.Config { wasm: ["site/src/scene"] }

view Page() {
  <div class="page light">
    <header class="masthead">
      <hgroup>
        <h1>"Switchbacks to the Summit"</h1>
        <p>"Shape a mountain, say how steep a walk you can bear, and watch the trails regrow."</p>
      </hgroup>
      if session.scene is some(scene) { <Totals legs={scene.outing.legs}/> }
    </header>
    <main class="desk" class.surveying={session.is_surveying}>
      <section class="controls" aria-label="Dials">
        <h2>"Your walk"</h2>
        <WalkDials/>
        <h2>"Your mountain"</h2>
        <MountainDials/>
      </section>
      if session.scene is some(scene) {
        <div class="atlas"><HikingMap scene={scene}/></div>
        <section class="signs" aria-label="Signposts">
          <h2>"Signposts"</h2>
          <Signposts scene={scene}/>
        </section>
        <section class="logbook" aria-label="Legs">
          <h2>"Leg by leg"</h2>
          <LegTable legs={scene.outing.legs}/>
        </section>
      } else {
        <p class="waiting" role="status">"Surveying the mountain…"</p>
      }
    </main>
  </div>
}
