// The illustrated log that she lands with.
import browser
import ./camera { Camera }
import ./fleet { Flier }
import ./log { Entry, Log }
import ./paint/painter { Painter }
import ./paint/scene { Scenery }
import ./paint/stamps { Stamps }
import ./plates { HeightPlate, TrackPlate, WindGrid, WindPlate, WindTable }
import ./nights { NightButtons }
import ./session
import ./words

const sketch_width = 480.0
const sketch_height = 320.0
const sketch_sharpness = 1.5

// A sketch takes a moment, so there's one in each frame.
fn paint_sketches(entries: List<Entry>) {
  stamps = Stamps()
  var scenery = Scenery(session.night)
  for entry in entries {
    _ = await Window.next_frame()
    canvas = document.query_selector("#sketch-{entry.label}")?.as<HTMLCanvasElement>() else continue
    pen = canvas.get_context("2d") else continue
    pen.set_transform(sketch_sharpness, 0, 0, sketch_sharpness, 0, 0)
    land = session.night.air.land
    camera = Camera.close_up(land, entry.subject, entry.bearing, sketch_width, sketch_height)
    fliers: List<Flier> = if entry.shows_balloon {
      [Flier { place: entry.her, climb: if entry.second == 0 { 2.0 } else { -2.0 }, index: none }]
    } else {
      []
    }

    painter = Painter { pen, stamps: copy stamps, camera, time: F64(entry.second) }
    markers = session.night.markers.at(session.night.air, entry.second)
    scene.paint(painter, session.night, edit scenery, markers, fliers)
  }
}

pub view Logbook() {
  live log = Log(session.night, session.flight)

  <div class="desk">
    <article class="light" aria-labelledby="log-title">
      <header>
        <h1 id="log-title" tabindex="-1" autofocus>"The log of night {session.night.number}"</h1>
        if session.winds == :turning { <p class="turning">"The winds were turning."</p> }
        <Figures log={@log}/>
      </header>
      <ol class="entries" on.mount={await paint_sketches(@log.entries)}>
        for entry in @log.entries { <Sketch entry={entry}/> }
      </ol>
      if not @log.missed.is_empty() {
        <p class="missed">"Left for another flight: {@log.missed.join(", ")}."</p>
      }
      <section class="plates" aria-label="Charts">
        <TrackPlate entries={@log.entries}/>
        <WindPlate chart={session.chart}/>
        <WindTable chart={session.chart}/>
        if session.winds == :turning { <WindGrid chart={session.chart}/> }
        <HeightPlate entries={@log.entries} chart={session.chart}/>
      </section>
      <footer>
        <button class="primary" on.click={session.begin(session.night.number, session.winds)}>
          "Fly this night again"
        </button>
        <NightButtons/>
      </footer>
    </article>
  </div>
}

view Figures(log: Log) {
  suggested = session.night.suggestions().size
  others = session.flight.visits.size - log.suggestions_seen

  <dl>
    <div><dt>"Aloft"</dt><dd>{words.duration(session.flight.seconds())}</dd></div>
    <div><dt>"Drifted"</dt><dd>{words.distance(log.meters_drifted)}</dd></div>
    <div><dt>"Highest"</dt><dd>{words.height(log.highest)}</dd></div>
    <div>
      <dt>"Sights"</dt>
      <dd>
        "{log.suggestions_seen} of {suggested}"
        if others > 0 { ", and {others} more" }
      </dd>
    </div>
  </dl>
}

view Sketch(entry: Entry) {
  <li>
    <canvas
      id="sketch-{entry.label}"
      width={sketch_width * sketch_sharpness}
      height={sketch_height * sketch_sharpness}
      role="img"
      aria-label="A sketch: {entry.title}"
    ></canvas>
    <h3><span class="letter">{entry.label}</span><span class="title">{entry.title}</span></h3>
    <p class="dateline">{entry.dateline()}</p>
    <p>{entry.note}</p>
  </li>
}
