// Everything about a night that stays the same while she flies.
import ./changes { Winds }
import ./county { County }
import ./dice { NightNumber }
import ./flight { Goal }
import ./markers { Mark, Markers }
import ./trial { Stop, Tour, choose_tour, is_flyable }
import ./vector { Vector }
import ./wind { Air }

pub type Night {
  pub readonly number: NightNumber,
  pub readonly air: Air,
  pub readonly county: County,
  pub readonly markers: Markers,
  pub readonly fixed_marks: List<Mark>,
  pub readonly tour: Tour?,
}
  // Its smoke, mist and flags are in its own air, and the wind chart reads just those.
  claim @markers.obey(@air)
  claim identical(@fixed_marks, @markers.marks())
  // The tour has been flown, in this night's own air and over its own sights.
  claim if @tour is some(tour) { is_flyable(tour, @air, @county.sights) }

pub fn Night.new(number: NightNumber, winds: Winds = :steady) -> Night {
  claim result.number == number and result.air.winds == winds

  air = Air(number, winds: winds)
  county = County(number, air.land)
  markers = Markers(air, county)
  tour = choose_tour(number, air, county.sights)
  Night { number, air, county, fixed_marks: markers.marks(), markers, tour }
}

// The sights that are suggested to her, in the order that the trial flight reached them.
pub fn Night.suggestions(self) -> List<Stop> {
  claim if @tour is some(tour) { result == tour.stops } else { result.is_empty() }

  if @tour is some(tour) { tour.stops } else { [] }
}

pub fn Night.spot_of(self, goal: Goal) -> Vector {
  if goal is :sight(index) { @county.sights[index].spot } else { @air.land.home() }
}

pub fn Night.name_of(self, goal: Goal) -> Str {
  if goal is :sight(index) { @county.sights[index].name } else { "Launch field" }
}
