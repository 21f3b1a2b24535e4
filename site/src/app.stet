import site
import ./session
import ./views/dials { MountainDials, WalkDials }
import ./views/map { HikingMap }

const config = site.Config { wasm: ["site/src/scene"] }

view Page() {
  <div class="page light">
    <header class="masthead">
      <h1>"Switchbacks to the Summit"</h1>
    </header>
    <main class="desk" class.surveying={session.is_surveying}>
      <section class="controls" aria-label="Dials">
        <h2>"Your walk"</h2>
        <WalkDials/>
        <h2>"Your mountain"</h2>
        <MountainDials/>
      </section>
      if session.scene is some(scene) {
        <HikingMap scene={scene}/>
      } else {
        <p class="waiting" role="status">"Surveying the mountain…"</p>
      }
    </main>
  </div>
}
