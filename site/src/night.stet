// Everything about a night that stays the same while she flies.
import ./changes { Winds }
import ./county { County }
import ./dice { NightNumber }
import ./goal { Goal }
import ./markers { Markers, Trail, valley_mist }
import ./trial { Stop, Tour, choose_tour, is_flyable }
import ./vector { Vector }
import ./wind { Air }

pub type Night {
  pub readonly number: NightNumber,
  pub readonly air: Air,
  pub readonly county: County,
  // These are as they stand at 21:00. An Outing has them as they are now.
  pub readonly markers: Markers,
  pub readonly mist: List<Trail>,
  pub readonly tour: Tour?,
}
  // Its smoke, mist and flags are in its own air.
  claim @markers.obey(@air)
  claim every trail in @mist {
    every second: Size { trail.rides(@air, second) }
  }
  // The tour has been flown, in this night's own air and over its own sights.
  claim if @tour is some(tour) { is_flyable(tour, @air, @county.sights) }

pub fn Night.new(number: NightNumber, winds: Winds = :steady) -> Night {
  claim result.number == number and result.air.winds == winds

  air = Air(number, winds: winds)
  county = County(number, air.land)
  markers = Markers(air, county)
  tour = choose_tour(number, air, county.sights)
  Night { number, air, county, markers, mist: valley_mist(air), tour }
}

// The sights that are suggested to her, in the order that the trial flight reached them.
pub fn Night.suggestions(self) -> List<Stop> {
  claim if @tour is some(tour) { result == tour.stops } else { result.is_empty() }

  if @tour is some(tour) { tour.stops } else { [] }
}

pub fn Night.spot_of(self, goal: Goal) -> Vector {
  if goal is :sight(index) { @county.sights[index].spot } else { @air.land.home() }
}

pub fn Night.name_of(self, goal: Goal) -> Str {
  if goal is :sight(index) { @county.sights[index].name } else { "Launch field" }
}
