// The notices that come down as she flies.
import widgets/toasts
import ./changes { does_change_begin }
import ./outing { Outing }
import ./trial { Stop }

// Tells her of the second that has just gone, in which she `reached` these sights.
pub fn announce(outing: Outing, reached: [Stop]) {
  is_turning = outing.night.air.winds == :turning and outing.phase() == :flying
  if is_turning and does_change_begin(outing.flight.seconds()) {
    toasts.show("The winds are turning.")
  }

  for visit in reached {
    toasts.show("{outing.night.county.sights[visit.sight].name} is sketched in your log.")
  }
}
