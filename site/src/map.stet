// The map of the county, as she has it in the basket and as it's drawn in her log.
import ./atlas { Frame, Waterways, legs, points }
import ./pins { Label }
import ./session
import ./vector { Vector }
import ./wind { Layer, layer_at }

// Draws the valleys, the villages and her track, in an <svg> whose center is at 0, 0.
pub view Country(frame: Frame) {
  // The river is traced afresh only when the map has moved a long way.
  live middle_y = (frame.middle.y / 2000.0).round() * 2000.0
  live reach = frame.height / frame.scale
  live waterways = Waterways(session.night.air.land, @middle_y, @reach + 1000.0)
  live track = legs(session.flight.track).map(leg => (leg.layer, points(leg.spots)))

  <g class="country" transform={frame.transform()}>
    <g class="valleys">
      <polyline points={@waterways.valley} stroke-width="820"/>
      for i, line in @waterways.side_valleys key i { <polyline points={line} stroke-width="440"/> }
    </g>
    <polyline class="water" points={@waterways.river} stroke-width="70"/>
    for i, line in @waterways.side_valleys key i {
      <polyline class="water" points={line} stroke-width="20"/>
    }
    for village in session.night.county.villages key village.name {
      <circle class="village" cx={village.spot.x} cy={village.spot.y} r="45"/>
    }
    for i, sight in session.night.county.sights key i {
      <circle class="light" cx={sight.spot.x} cy={sight.spot.y} r="65"/>
    }
    for i, (layer, line) in @track key i {
      <polyline class="leg" points={line} stroke={layer.color}/>
    }
  </g>
}

// A labeled pin, at an offset from the map's center.
pub view Pin(at: Vector, label: Str, is_done: Bool = false) {
  <g class="pin" class.done={is_done} transform="translate({at.x.to_fixed(1)} {at.y.to_fixed(1)})">
    <circle r="7.5"/>
    <text y="3.4">{label}</text>
  </g>
}

const dial_radius = 100.0

// The pins of home and of the suggested sights.
fn dial_pins(frame: Frame, north: Vector) -> List<Label> {
  home = Label { text: "H", at: frame.offset_of(session.night.air.land.home()), is_done: true }
  stops = session.night.suggestions()
  sights = List.filled_by(stops.size, i => Label {
    text: "{i + 1}",
    at: frame.offset_of(session.night.county.sights[stops[i].sight].spot),
    is_done: session.flight.has_passed(stops[i].sight),
  })

  unseen = sights.filter(sight => not sight.is_done)
  pins.on_dial(north, [home] + unseen, sights.filter(sight => sight.is_done))
}

// The round map in the basket. It turns with her view, and has a ray for each wind that she knows.
pub view Dial() {
  live her = session.flight.balloon.place
  live frame = Frame {
    middle: @her.spot,
    bearing: session.gaze.bearing,
    scale: dial_radius / 2600.0,
    width: 2.0 * dial_radius,
    height: 2.0 * dial_radius,
  }

  live north = @frame.offset_of(@her.spot + Vector { y: 2400.0 })
  live labels = dial_pins(@frame, @north)

  <svg class="dial" viewBox="-100 -100 200 200" role="img" aria-label="Map">
    <Country frame={@frame}/>
    for line in session.chart {
      is_current = line.layer == layer_at(@her.height)
      length = if line.layer == Layer.valley { 500.0 } else { 2600.0 }
      end = @frame.offset_of(@her.spot + line.wind.with_length(length))
      if is_current or line.layer != Layer.valley {
        <line
          class="ray"
          class.current={is_current}
          class.doubtful={line.is_in_doubt}
          x2={end.x.round()}
          y2={end.y.round()}
          stroke={line.layer.color}
        />
      }
    }
    <text class="north" x={@north.x.round()} y={@north.y.round() + 4.0}>"N"</text>

    // Her dot would hide a pin that she's over, so it goes beneath, and grows to show round it.
    <circle class="her" r={if @labels.any(label => label.at.length() < 7.5) { 11 } else { 4 }}/>
    for label in @labels {
      <Pin at={label.at} label={label.text} is_done={label.is_done}/>
    }
  </svg>
}
