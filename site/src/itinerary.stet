// The list of tonight's suggested sights. Choosing one turns her to face it.
import icons { Icon }
import ./gauge { Arrow }
import ./goal { Goal }
import ./session
import ./words

pub view Itinerary() {
  live stops = session.night.suggestions()
  live seen = @stops.count(stop => session.flight.has_passed(stop.sight))

  <section class="itinerary" aria-label="Tonight's sights">
    <header>
      <strong class="clock">{words.clock(session.flight.seconds())}</strong>
      <span class="seen">"{@seen} of {@stops.size} sights seen"</span>
    </header>
    <ol>
      for i, stop in @stops key i {
        is_seen = session.flight.has_passed(stop.sight)
        <Place goal={:sight(stop.sight)} is_seen={is_seen}>
          if is_seen {
            <Icon name={icons.check}/><span class="sr-only">"Seen"</span>
          } else {
            "{i + 1}"
          }
        </Place>
      }
      <Place goal={:home} is_seen={false}>"H"</Place>
    </ol>
    <p class="goal">
      <span>{session.night.name_of(session.goal)}</span>
      <span>{words.distance(session.way_to(session.goal).length())}</span>
    </p>
  </section>
}

view Place(goal: Goal, is_seen: Bool, children: view()) {
  way = session.way_to(goal)

  <li class.seen={is_seen} class.home={goal == :home}>
    <button
      class="plain"
      aria-current={if goal == session.goal { "true" }}
      on.click={session.choose(goal)}
    >
      <span class="mark">children()</span>
      <span class="name">{session.night.name_of(goal)}</span>
      if not is_seen {
        <span class="distance">{words.distance(way.length())}</span>
        <Arrow way={way}/>
      }
    </button>
  </li>
}
