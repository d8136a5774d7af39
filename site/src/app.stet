import widgets/toasts
import widgets/tooltips
import ./advice { Situation, advice }
import ./controls { Controls }
import ./gauge { Gauge }
import ./history
import ./itinerary { Itinerary }
import ./keeping
import ./land { Land }
import ./logbook { Logbook }
import ./lookout { Lookout }
import ./map { Dial }
import ./night { Night }
import ./session
import ./taps  // Its task starts by itself.
import ./toolbar { Help, Toolbar }
import ./welcome { Welcome }
import ./wind { Air }

// The only winds and hills that the page can make are a night's own.
claim never uses Air.new except [Night.new]
claim never uses Land.new except [Night.new]

// Nothing else touches the flight that's kept.
claim never uses Storage.set except [keeping.save]

// Each flight gets a serial of its own as it begins.
claim never uses session.launch except [keeping.start_flight]

view Page() {
  if history.is_stale { return }
  <main
    class="dark"
    on.keydown={
      controls.press_key(event)
      toolbar.press_key(event)
    }
    on.keyup={controls.lift_key(event)}
  >
    <Lookout/>
    match session.phase {
      :waiting => <Welcome/>
      :flying => <Basket/>
      :landed => <Logbook/>
    }
    if session.is_reading_help { <Help/> }
    <toasts.ToastList/>
    <tooltips.Tooltips/>
  </main>
}

view Basket() {
  live now = Situation {
    order: session.order,
    has_star: session.star is not none,
    is_paused: session.is_paused,
    is_on_trial: session.helm == :trial,
  }

  live said = advice(session.night, session.flight, @now)

  <Itinerary/>
  <Toolbar/>
  <Gauge/>
  <Dial/>
  <p class="advice" role="status">
    if @said is some(words) {
      <span key={words}>{words.text(session.night.name_of(session.goal))}</span>
    }
  </p>
  <Controls/>
}
