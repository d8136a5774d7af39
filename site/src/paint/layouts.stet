// Where each building and lamp of the county stands.
import math { tau }
import ../land { Land }
import ../markers { chimney_offset }
import ../night { Night }
import ../vector { Place, Vector, mix }
import ./props { Building, Fixture, Prop, Tower }
import ./scatter { scatter }
import ./sights

// A village or a sight that's being laid out round its middle.
pub type Site { land: read Land, middle: Vector, seed: Int, fixtures: List<Fixture> = [] }

pub fn Site.place(self, offset: Vector, up: F64 = 0.0) -> Place {
  @land.place_at(@middle + offset, up: up)
}

pub fn Site.put(edit self, offset: Vector, prop: Prop, up: F64 = 0.0) {
  @fixtures.push(Fixture {
    place: @place(offset, up: up),
    prop,
    seed: 100 * @seed + @fixtures.size,
  })
}

// The offset of one of `count` things that stand in a ring.
pub fn round_ring(index: Int, count: Int, radius: F64) -> Vector {
  Vector.along(tau * F64(index) / F64(count)) * radius
}

pub fn cottage(seed: Int, index: Int) -> Building {
  Building {
    style: :cottage,
    length: mix(22.0, 32.0, scatter(seed, index, 1)),
    width: 16.0,
    height: mix(10.0, 14.0, scatter(seed, index, 2)),
    bearing: tau * scatter(seed, index, 3),
  }
}

fn Site.village(edit self) {
  @put(Vector {}, :tower(Tower { top: :battlements, radius: 9.0, height: 44.0 }))
  nave = Building { style: :stone, length: 36.0, width: 17.0, height: 17.0, bearing: tau / 4.0 }
  @put(Vector { x: -27.0 }, :building(nave))
  @put(chimney_offset, :building(cottage(@seed, 0)))
  for i in 1..=10 {
    offset = round_ring(i, 10, mix(82.0, 135.0, scatter(@seed, i, 4)))
    is_dry = [-22.0, 22.0].all(x => not @land.is_water(@middle + offset + Vector { x }))
    if is_dry { @put(offset, :building(cottage(@seed, i))) }
  }

  for i in 0..3 { @put(round_ring(i, 3, 58.0), :lamp(:lamp), up: 11.0) }

  @put(Vector {}, :pool(:lamp, 150.0))
}

// A ring of lanterns shows her where home is, even from far up the valley.
fn Site.launch_field(edit self) {
  for i in 0..9 { @put(round_ring(i, 9, 62.0), :lamp(:lamp), up: 3.0) }

  @put(Vector { x: -125.0, y: 75.0 }, :building(cottage(@seed, 0)))
  @put(Vector {}, :pool(:lamp, 130.0))
}

pub fn fixtures_of(night: Night) -> List<Fixture> {
  land = night.air.land
  var home = Site { land, middle: land.home(), seed: 0 }
  home.launch_field()
  var fixtures = home.fixtures
  for village in night.county.villages {
    var site = Site { land, middle: village.spot, seed: fixtures.size }
    site.village()
    fixtures.extend(site.fixtures)
  }

  for sight in night.county.sights {
    var site = Site { land, middle: sight.spot, seed: fixtures.size }
    sights.lay_out(edit site, sight.kind)
    fixtures.extend(site.fixtures)
  }

  fixtures
}
