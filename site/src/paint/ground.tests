import ../dice { NightNumber }

test "all that's painted as water is water to the pilot, and the fields beside it aren't" (
  night: NightNumber,
  along: u8,
  across: i8,
) {
  land = Land(night)
  (share, aside) = (F64(along) / 256.0, F64(across) / 129.0)
  for index in -100..200 {
    y = (F64(index) + share) * stretch
    expect land.is_water(on_river(land, y, aside).spot)
  }

  for valley in land.side_valleys {
    for index in 0..brook_stretches {
      (from, to) = (valley.middle(F64(index) * stretch), valley.middle(F64(index + 1) * stretch))
      middle = from + (to - from) * share
      sideways = Vector { x: to.y - from.y, y: from.x - to.x }.with_length(1.0)
      expect land.is_water(middle + sideways * (aside * brook_width(index) / 2.0))

      // Further down than this, what's beside a brook may be the river.
      if index >= 15 {
        expect not land.is_water(middle + sideways * 7.0)
          and not land.is_water(middle - sideways * 7.0)
      }
    }
  }
}
