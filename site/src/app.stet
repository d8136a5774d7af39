import widgets/toasts
import widgets/tooltips
import ./advice { advice }
import ./controls { Controls }
import ./gauge { Gauge }
import ./itinerary { Itinerary }
import ./keeping { LastFlight }
import ./land { Land }
import ./logbook { Logbook }
import ./lookout { Lookout }
import ./map { Dial }
import ./night { Night }
import ./nights { NightButtons, WindChoice }
import ./session
import ./taps  // Its task starts by itself.
import ./toolbar { Help, Toolbar }
import ./wind { Air }

// The only winds and hills that the page can make are a night's own.
claim never uses Air.new except [Night.new]
claim never uses Land.new except [Night.new]

// Nothing else touches the flight that's kept.
claim never uses Storage.set except [keeping.save]

// Each flight gets a serial of its own as it begins.
claim never uses session.launch except [keeping.start_flight]

view Page() {
  if keeping.is_stale { return }
  <main
    class="dark"
    on.keydown={
      controls.press_key(event)
      toolbar.press_key(event)
    }
    on.keyup={controls.lift_key(event)}
  >
    <Lookout/>
    match session.phase {
      :waiting => <Welcome/>
      :flying => <Basket/>
      :landed => <Logbook/>
    }
    if session.is_reading_help { <Help/> }
    <toasts.ToastList/>
    <tooltips.Tooltips/>
  </main>
}

view Basket() {
  live said = advice(session.night, session.flight, session.order, session.star is not none)

  <Itinerary/>
  <Toolbar/>
  <Gauge/>
  <Dial/>
  <p class="advice" role="status">
    if session.is_paused {
      <span>"The night is paused, but you can still look around."</span>
    } else if session.helm == :trial {
      <span>"The pilot is repeating the trial flight. Rise or sink to take over."</span>
    } else if @said is some(words) {
      <span key={words}>{words.text(session.night.name_of(session.goal))}</span>
    }
  </p>
  <Controls/>
}

view Welcome() {
  <section class="welcome">
    <header>
      <h1>"Night Drift" <small>"by balloon"</small></h1>
      <p>
        "A balloon can't be steered. But the wind blows a different way at every height, so rise "
        "and sink until you find a layer that's going where you want to go."
      </p>
    </header>
    <div class="choices">
      <WindChoice/>
      <div class="row">
        <button class="primary" autofocus on.click={keeping.start_flight()}>"Cast off"</button>
        if session.night.tour is not none {
          <button on.click={keeping.start_flight(is_on_trial: true)}>
            "Ride the trial flight"
          </button>
        }
      </div>
      <LastFlight/>
      <div class="row nights">
        <span class="night">"Night {session.night.number}"</span>
        <NightButtons/>
      </div>
    </div>
  </section>
}
