// The wind chart that she fills in as she flies. It's also a scale on which to choose a height.
import icons { Icon }
import ./balloon { Height, highest_height, lowest_height }
import ./chart { Line }
import ./pilot { order_for }
import ./session
import ./sightings { Sighting }
import ./vector { Vector }
import ./wind { Layer, layer_at }
import ./words

// How far up the chart a height is, as a percentage.
fn level(height: F64) -> F64 { 100.0 * height / Layer.moon.top }

pub view Gauge() {
  live place = session.flight.balloon.place
  live ground = session.night.air.land.height_at(@place.spot)
  live wanted: Int = if session.order is :hold(height) { height } else { lowest_height }

  <section class="gauge" aria-label="Wind chart">
    <header>
      <strong class="height">{words.height(@place.height)}</strong>
      <span class="charted">"{session.chart.size} of {Layer.all.size} winds charted"</span>
    </header>
    <div class="ladder">
      <ol>
        for line in session.chart.reversed() {
          <Band
            line={line}
            is_current={line.layer == layer_at(@place.height)}
            is_buried={line.layer.top <= @ground}
          />
        }
      </ol>
      <div class="rail">
        <div class="ground" style.height="{level(@ground).round_to(1)}%"></div>
        <div class="her" style.bottom="{level(@place.height).round_to(1)}%"></div>
        <input
          type="range"
          aria-label="Height to fly at"
          min={lowest_height}
          max={highest_height}
          disabled={session.flight.is_out_of_gas()}
          value={@wanted}
          on.input={if Height.of(value) is some(height) { session.give(:hold(height)) }}
        />
      </div>
    </div>
    <p class="sr-only" role="status">
      if session.ringed.last() is some(sighting) { {ring_in_words(sighting)} }
    </p>
  </section>
}

// What the ring in the view says, for someone who can't see it.
fn ring_in_words(sighting: Sighting) -> Text {
  (mark, layer) = (sighting.mark, sighting.layer())
  heading = words.heading(layer, session.night.air.wind_at(mark.place, sighting.second))
  "{words.marker(mark.marker)} shows that the {layer.title} goes {heading}."
}

// The valley air is buried while she's over the hills, and then has no direction to show.
view Band(line: Line, is_current: Bool, is_buried: Bool) {
  layer = line.layer
  is_starred = session.star?.layer == layer

  <li
    class.starred={is_starred}
    class.doubtful={line.is_in_doubt}
    style.bottom="{level(layer.bottom)}%"
    style.height="{level(layer.top - layer.bottom)}%"
    style.color={layer.color}
  >
    <button
      class="plain"
      aria-current={if is_current { "true" }}
      disabled={session.flight.is_out_of_gas()}
      on.click={session.give(order_for(layer))}
    >
      if is_buried {
        <span class="arrow"><Icon name={icons.mountain}/></span>
      } else {
        <Arrow way={line.wind}/>
      }
      <span class="about">
        <b>{layer.title}</b>
        <span class="heading">{words.heading(layer, line.wind)}</span>
        <span class="speed">{words.speed(line.wind)}</span>
        if line.second is some(read) {
          <span class="age">{words.age(session.flight.seconds() - read)}</span>
        }
      </span>
      if line.is_in_doubt { <Doubt/> }
      if is_starred { <StarMark/> }
    </button>
  </li>
}

view StarMark() {
  <span class="star"><Icon name={icons.star}/></span>
  <span class="sr-only">"best for {session.night.name_of(session.goal)}"</span>
  if session.star?.degrees_off is some(degrees) { <span class="off">{words.off(degrees)}</span> }
}

pub view Doubt() {
  <span class="doubt" aria-hidden="true">"?"</span>
  <span class="sr-only">"in doubt"</span>
}

// An arrow that turns with her view, so that up is the way that she's looking.
pub view Arrow(way: Vector) {
  degrees = (way.bearing() - session.gaze.bearing).to_degrees().floor_mod(360.0).round()

  <span class="arrow" style.rotate="{degrees}deg"><Icon name={icons.arrow_up}/></span>
}
