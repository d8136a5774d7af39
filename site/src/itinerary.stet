// The list of tonight's suggested sights. Choosing one turns her to face it.
import icons { Icon }
import ./gauge { Arrow }
import ./session
import ./vector { Vector }
import ./words

pub view Itinerary() {
  live stops = session.night.suggestions()
  live seen = @stops.count(stop => session.flight.has_passed(stop.sight))

  <section class="itinerary" aria-label="Tonight's sights">
    <header>
      <strong class="clock">{words.clock(session.flight.seconds())}</strong>
      <span class="seen">"{@seen} of {@stops.size} sights seen"</span>
    </header>
    <ol>
      for i, stop in @stops key i {
        sight = session.night.county.sights[stop.sight]
        is_seen = session.flight.has_passed(stop.sight)
        <Place name={sight.name} spot={sight.spot} is_seen={is_seen}>
          if is_seen {
            <Icon name={icons.check}/><span class="sr-only">"Seen"</span>
          } else {
            "{i + 1}"
          }
        </Place>
      }
      <Place
        name="Launch field"
        spot={session.night.air.land.home()}
        is_seen={false}
        is_home={true}
      >
        "H"
      </Place>
    </ol>
  </section>
}

view Place(name: Str, spot: Vector, is_seen: Bool, is_home: Bool = false, children: view()) {
  way = spot - session.flight.balloon.place.spot

  <li class.seen={is_seen} class.home={is_home}>
    <button class="plain" on.click={session.face(spot)}>
      <span class="mark">children()</span>
      <span class="name">{name}</span>
      if not is_seen {
        <span class="distance">{words.distance(way.length())}</span>
        <Arrow way={way}/>
      }
    </button>
  </li>
}
