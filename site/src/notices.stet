// The notices that come down as she flies.
import widgets/toasts
import ./changes { Winds, does_change_begin }
import ./county { Sight }

pub fn announce_any_change(winds: Winds, second: Size) {
  if winds == :turning and does_change_begin(second) { toasts.show("The winds are turning.") }
}

pub fn announce_visit(sight: Sight) { toasts.show("{sight.name} is sketched in your log.") }
