// Which night the page's address means, and in which winds. Each day has its own night, and the
// address can name any other.
import router
import ./changes { Winds }
import ./dice { NightNumber, last_night }
import ./night { Night }

pub fn named_night() -> NightNumber? { NightNumber.of(try (try router.query("night")).to_int()) }

// An address that names no night, or one that there isn't, gets tonight's.
pub fn first_night() -> NightNumber {
  if named_night() is some(night) { return night }
  local_time = Clock.now().ms() + Window.utc_offset_minutes() * 60_000
  NightNumber(local_time.floor_div(24h.ms()).floor_mod(last_night) + 1)
}

// A link from before there was a choice names only its night, and is still steady.
pub fn first_winds() -> Winds {
  if Winds.from_name(router.query("winds") else "") is some(winds) { return winds }
  if named_night() is none { :turning } else { :steady }
}

pub fn query_for(night: Night) -> Href { "?night={night.number}&winds={night.air.winds.name}" }

pub fn point_to(night: Night) { router.replace(query_for(night)) }
