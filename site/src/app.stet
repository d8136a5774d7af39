import ./gauge { Gauge }
import ./controls { Controls }
import ./lookout { Lookout }
import ./session

view Page() {
  <main class="dark" on.keydown={controls.press_key(event)} on.keyup={controls.lift_key(event)}>
    <Lookout/>
    match session.phase {
      :waiting => <Welcome/>
      :flying => {
        <Gauge/>
        <Controls/>
      }
      :landed => <p class="height">"Landed"</p>
    }
  </main>
}

view Welcome() {
  <section class="welcome">
    <h1>"Night Drift" <small>"by balloon"</small></h1>
    <p>
      "A balloon can't be steered. But the wind blows a different way at every height, so rise and "
      "sink until you find a layer that's going where you want to go."
    </p>
    <button class="primary" autofocus on.click={session.launch()}>"Cast off"</button>
  </section>
}
