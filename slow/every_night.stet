// Makes every night that there is, in both winds, and checks that each has a tour worth flying. It
// takes several minutes, so the gate leaves it out. Run it with
// `stet run slow/every_night.stet --release`.
import /site/src/changes { Winds }
import /site/src/dice { NightNumber, last_night }
import /site/src/night { Night }

const fewest_stops = 4

fn main() -> u8 {
  var poor_nights = 0
  for number in 1..=last_night {
    for winds in Winds.all {
      stops = Night(NightNumber(number), winds: winds).suggestions().size
      if stops < fewest_stops {
        Console.print("Night {number} has only {stops} in {winds.name} winds.")
        poor_nights += 1
      }
    }
  }

  Console.print(
    "{poor_nights} of {2 * last_night} nights have fewer than {fewest_stops} suggestions."
  )
  if poor_nights == 0 { 0 } else { 1 }
}
