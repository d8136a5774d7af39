// How each kind of sight is laid out.
import math { tau }
import ../county { Kind }
import ../vector { Vector }
import ./color { Light }
import ./layouts { Site, cottage, round_ring }
import ./props { Building, Tower }

pub fn lay_out(edit site: Site, kind: Kind) {
  match kind {
    :fair => fair(edit site)
    :ferry => ferry(edit site)
    :greenhouses => greenhouses(edit site)
    :castle => castle(edit site)
    :stones => stones(edit site)
    :observatory => observatory(edit site)
    :wedding => wedding(edit site)
    :football => football(edit site)
  }
}

fn ring_of_garlands(edit site: Site, count: Int, radius: F64, is_colored: Bool) {
  for i in 0..count {
    next = site.place(round_ring(i + 1, count, radius), up: 18.0)
    site.put(round_ring(i, count, radius), :garland(next, is_colored), up: 18.0)
  }
}

fn fair(edit site: Site) {
  site.put(Vector { y: 20.0 }, :wheel)
  site.put(Vector { x: 78.0, y: -20.0 }, :tent(radius: 36.0, spin: 0.0))
  site.put(Vector { x: -72.0, y: -34.0 }, :tent(radius: 25.0, spin: 0.07))
  for i in [0, 1, 4, 5, 7, 8] {
    site.put(round_ring(i, 9, 104.0), :tent(radius: 13.0, spin: 0.0))
  }

  site.put(Vector { y: -25.0 }, :crowd(46.0))
  ring_of_garlands(edit site, 12, 138.0, true)
  site.put(Vector {}, :pool(:lamp, 200.0))
}

fn ferry(edit site: Site) {
  site.put(Vector {}, :ferry)
  for i, bank in [-1.0, 1.0] {
    site.put(Vector { x: 152.0 * bank, y: 14.0 }, :building(cottage(7, i)))
    for y in [-16.0, 16.0] {
      site.put(Vector { x: 118.0 * bank, y }, :lamp(:lamp), up: 10.0)
    }

    site.put(Vector { x: 130.0 * bank }, :pool(:lamp, 70.0))
  }
}

const growing_lights: List<Light> = [:lamp, :rose, :lamp, :leaf, :lamp]

fn greenhouses(edit site: Site) {
  for row in 0..3 {
    for column in 0..3 {
      light = growing_lights[(3 * row + column) % growing_lights.size]
      house = Building {
        style: :glass(light),
        length: 62.0,
        width: 28.0,
        height: 10.0,
        bearing: tau / 4.0,
      }

      site.put(Vector { x: 78.0 * F64(column - 1), y: 62.0 * F64(row - 1) }, :building(house))
    }
  }

  site.put(Vector {}, :pool(:lamp, 190.0))
}

fn castle(edit site: Site) {
  site.put(Vector {}, :tower(Tower { top: :battlements, radius: 20.0, height: 80.0 }))
  for i in 0..6 {
    (corner, next) = (round_ring(i, 6, 74.0), round_ring(i + 1, 6, 74.0))
    site.put(corner, :tower(Tower { top: :spire, radius: 11.0, height: 36.0 + 10.0 * F64(i % 2) }))
    wall = Building {
      style: :stone,
      length: 54.0,
      width: 11.0,
      height: 21.0,
      bearing: (next - corner).bearing(),
    }

    site.put((corner + next) / 2.0, :building(wall))
    site.put((corner + next) * 0.8, :lamp(:fire), up: 6.0)
  }

  site.put(Vector {}, :pool(:lamp, 170.0))
}

fn stones(edit site: Site) {
  site.put(Vector {}, :fire)
  site.put(Vector {}, :crowd(46.0))
  for i in 0..13 { site.put(round_ring(i, 13, 78.0), :stone) }

  site.put(Vector {}, :pool(:fire, 170.0))
}

fn observatory(edit site: Site) {
  site.put(Vector {}, :tower(Tower { top: :dome, radius: 28.0, height: 30.0 }))
  for side in [-1.0, 1.0] {
    wing = Building { style: :stone, length: 46.0, width: 20.0, height: 15.0, bearing: tau / 4.0 }
    site.put(Vector { x: 53.0 * side }, :building(wing))
  }

  for i in 0..10 { site.put(round_ring(i, 10, 100.0), :lamp(:fire), up: 4.0) }

  site.put(Vector {}, :pool(:moon, 150.0))
}

fn wedding(edit site: Site) {
  marquee = Building {
    style: :glass(:white),
    length: 64.0,
    width: 28.0,
    height: 11.0,
    bearing: tau / 4.0,
  }

  site.put(Vector { y: 42.0 }, :building(marquee))
  site.put(Vector { y: -22.0 }, :crowd(36.0))
  ring_of_garlands(edit site, 8, 78.0, false)
  for i in 0..14 {
    site.put(round_ring(i, 14, 118.0 + 22.0 * F64(i % 2)), :lantern_tree)
  }

  site.put(Vector {}, :pool(:lamp, 150.0))
}

fn football(edit site: Site) {
  site.put(Vector {}, :pitch)
  for x in [-100.0, 100.0] {
    for y in [-70.0, 70.0] { site.put(Vector { x, y }, :floodlight) }
  }

  stand = Building { style: :stone, length: 90.0, width: 18.0, height: 15.0, bearing: tau / 4.0 }
  site.put(Vector { y: 84.0 }, :building(stand))
  site.put(Vector {}, :pool(:white, 150.0))
}
