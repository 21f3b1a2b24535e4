import browser
import icons { Icon }
import router
import site
import widgets/toasts
import ./views/height_profile { HeightProfile }
import ./views/legend { Legend }
import ./views/logbook { LegTable, Totals }
import ./views/notices { Notices }
import ./views/route_picker { Endings, StopList }
import ./views/signs { Signposts }
import ./views/units_picker { UnitsPicker }
import ./holding
import ./session
import ./views/dials { MountainDials, WalkDials }
import ./views/map { HikingMap }

const config = site.Config { wasm: ["site/src/scene"] }

action copy_link() {
  skip if running

  if await Clipboard.write(window.origin + router.url) {
    toasts.show("The link is copied.", kind: :success)
  } else {
    toasts.show("This browser wouldn’t copy it. The link is in the address bar.", kind: :error)
  }
}

view Page() {
  <div
    class="page light"
    class.holding={holding.layout is not none}
    style.--masthead-height={holding.layout?.masthead_height}
    style.--page-height={holding.layout?.page_height}
  >
    <header class="masthead">
      <hgroup>
        <h1>"Switchbacks to the Summit"</h1>
        <p>"Shape a mountain, say how steep a walk you can bear, and watch the trails regrow."</p>
      </hgroup>
      if session.scene is some(scene) {
        <Totals legs={scene.itinerary} units={scene.plan.units}/>
      }
      <UnitsPicker/>
    </header>
    if holding.layout?.is_link_broken else session.is_link_broken {
      <p class="alert warning" role="alert">
        "That link is damaged, so here’s the first mountain instead."
      </p>
    }
    <main class="desk" class.surveying={session.is_surveying}>
      <div class="controls">
        <section class="walk" aria-label="Your walk">
          <h2>"Your walk"</h2>
          <WalkDials/>
          <StopList/>
          <Endings/>
        </section>
        <section class="mountain" aria-label="Your mountain">
          <h2>"Your mountain"</h2>
          <MountainDials/>
          <button on.click={copy_link()}>
            <Icon name={icons.link}/>"Copy a link to this walk"
          </button>
          <h2>"Key"</h2>
          <Legend units={session.shown_units}/>
        </section>
      </div>
      if session.scene is some(scene) {
        <div class="atlas">
          <HikingMap scene={scene}/>
          <HeightProfile profile={scene.profile} units={scene.plan.units}/>
        </div>
        <section class="signs" aria-label="Signposts">
          <Notices scene={scene}/>
          <h2>"Signposts"</h2>
          <Signposts scene={scene}/>
        </section>
        <section class="logbook" aria-label="Legs">
          <h2>"Leg by leg"</h2>
          <LegTable legs={scene.itinerary} units={scene.plan.units}/>
        </section>
      } else {
        <p class="waiting" role="status">"Surveying the mountain…"</p>
      }
    </main>
    <toasts.ToastList/>
  </div>
}
