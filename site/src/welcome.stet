// The screen that she sees before she casts off.
import icons { Icon }
import storage
import ./address
import ./keeping
import ./nights { NightButtons, WindChoice }
import ./session

pub view Welcome() {
  <section class="welcome">
    <header>
      <h1>"Night Drift" <small>"by balloon"</small></h1>
      <p>
        "A balloon can't be steered. But the wind blows a different way at every height, so rise "
        "and sink until you find a layer that's going where you want to go."
      </p>
    </header>
    <div class="choices">
      <WindChoice/>
      <div class="row">
        <button class="primary" autofocus on.click={keeping.start_flight()}>"Cast off"</button>
        if session.night.tour is not none {
          <button on.click={keeping.start_flight(is_on_trial: true)}>
            "Ride the trial flight"
          </button>
        }
      </div>
      <LastFlight/>
      <div class="row nights">
        <span class="night">"Night {session.night.number}"</span>
        <NightButtons/>
      </div>
    </div>
  </section>
}

// This offers the flight that's kept, whichever tab flew it.
view LastFlight() {
  var found = keeping.find()
  live other_tabs = storage.watch(keeping.storage_key, on.outside_change: @found = keeping.find())

  fn go_back() {
    @found = keeping.find()
    if @found is :flight(flight) and keeping.come_back(flight) { address.point_to(session.night) }
  }

  match @found {
    :nothing => {}
    :flight(flight) if keeping.refused != flight.serial => <div class="row last-flight">
      <button on.click={go_back()}><Icon name={icons.undo_2}/>"Back to your last flight"</button>
      winds = if flight.winds == session.winds { "" } else { " in {flight.winds.name} winds" }
      <span>"It's on night {flight.night}{winds}, and casting off replaces it."</span>
    </div>
    else => <p class="last-flight" role="status">"Your last flight couldn't be read."</p>
  }
}
