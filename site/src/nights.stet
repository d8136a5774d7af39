// Which night it is. Each day has its own, and the address can name any other.
import browser
import icons { Icon }
import router
import widgets/toasts
import ./dice { NightNumber, last_night }
import ./session

pub fn named_night() -> NightNumber? { NightNumber.of(try (try router.query("night")).to_int()) }

// An address that names no night, or one that there isn't, gets tonight's.
pub fn first_night() -> NightNumber {
  if named_night() is some(night) { return night }
  local_time = Clock.now().ms() + Window.utc_offset_minutes() * 60_000
  NightNumber(local_time.floor_div(24h.ms()).floor_mod(last_night) + 1)
}

// It's never the night that she's on.
fn begin_another() {
  number = NightNumber((session.night.number + Random.below(last_night - 1)) % last_night + 1)
  session.begin(number)
  router.replace("?night={number}")
}

action copy_link() {
  skip if running

  link = "{window.location.origin}{window.location.pathname}?night={session.night.number}"
  if await Clipboard.write(link) {
    toasts.show("Copied. Whoever opens it gets the same country and the same winds.")
  } else {
    toasts.show("This browser wouldn't copy it. The link is {link}", duration: 20s)
  }
}

pub view NightButtons() {
  <button class="ghost" on.click={begin_another()}>
    <Icon name={icons.shuffle}/>"Another night"
  </button>
  <button class="ghost" on.click={copy_link()}><Icon name={icons.link}/>"Copy link"</button>
}
