// The buttons that choose a night and its winds, or copy its link.
import browser
import icons { Icon }
import widgets/toasts
import ./address
import ./changes { Winds }
import ./dice { NightNumber, last_night }
import ./session

fn choose(winds: Winds) {
  if winds != session.winds { session.begin(session.night.number, winds) }
  address.point_to(session.night)
}

// It's never the night that she's on.
fn begin_another() {
  number = NightNumber((session.night.number + Random.below(last_night - 1)) % last_night + 1)
  session.begin(number, session.winds)
  address.point_to(session.night)
}

action copy_link() {
  skip if running

  page = "{window.location.origin}{window.location.pathname}"
  link = "{page}{address.query_for(session.night)}"
  if await Clipboard.write(link) {
    toasts.show("Copied. Whoever opens it gets the same country and the same winds.")
  } else {
    toasts.show("This browser wouldn't copy it. The link is {link}", duration: 20s)
  }
}

pub view WindChoice() {
  <div class="segmented" role="group" aria-label="Winds">
    for winds in Winds.all {
      <button aria-pressed={winds == session.winds} on.click={choose(winds)}>{winds.title}</button>
    }
  </div>
}

pub view NightButtons() {
  <button class="ghost" on.click={begin_another()}>
    <Icon name={icons.shuffle}/>"Another night"
  </button>
  <button class="ghost" on.click={copy_link()}><Icon name={icons.link}/>"Copy link"</button>
}
