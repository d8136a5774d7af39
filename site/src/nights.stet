// Which night it is, and in which winds. Each day has its own night, and the address can name any
// other.
import browser
import icons { Icon }
import router
import widgets/toasts
import ./changes { Winds }
import ./dice { NightNumber, last_night }
import ./session

pub fn named_night() -> NightNumber? { NightNumber.of(try (try router.query("night")).to_int()) }

// An address that names no night, or one that there isn't, gets tonight's.
pub fn first_night() -> NightNumber {
  if named_night() is some(night) { return night }
  local_time = Clock.now().ms() + Window.utc_offset_minutes() * 60_000
  NightNumber(local_time.floor_div(24h.ms()).floor_mod(last_night) + 1)
}

// A link from before there was a choice names only its night, and is still steady.
pub fn first_winds() -> Winds {
  if Winds.from_name(router.query("winds") else "") is some(winds) { return winds }
  if named_night() is none { :turning } else { :steady }
}

pub fn put_in_address() {
  router.replace("?night={session.night.number}&winds={session.winds.name}")
}

fn choose(winds: Winds) {
  if winds != session.winds { session.begin(session.night.number, winds) }
  put_in_address()
}

// It's never the night that she's on.
fn begin_another() {
  number = NightNumber((session.night.number + Random.below(last_night - 1)) % last_night + 1)
  session.begin(number, session.winds)
  put_in_address()
}

action copy_link() {
  skip if running

  page = "{window.location.origin}{window.location.pathname}"
  link = "{page}?night={session.night.number}&winds={session.winds.name}"
  if await Clipboard.write(link) {
    toasts.show("Copied. Whoever opens it gets the same country and the same winds.")
  } else {
    toasts.show("This browser wouldn't copy it. The link is {link}", duration: 20s)
  }
}

pub view WindChoice() {
  <div class="segmented" role="group" aria-label="Winds">
    for winds in Winds.all {
      <button aria-pressed={winds == session.winds} on.click={choose(winds)}>{winds.title}</button>
    }
  </div>
}

pub view NightButtons() {
  <button class="ghost" on.click={begin_another()}>
    <Icon name={icons.shuffle}/>"Another night"
  </button>
  <button class="ghost" on.click={copy_link()}><Icon name={icons.link}/>"Copy link"</button>
}
