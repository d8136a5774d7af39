import test_tabs { BrowserTab, css, wait }
import ./night { Night }
import ./visits { land, open_night }

with test_tabs

fn night_shown(tab: BrowserTab) -> NightNumber {
  number = (tab.texts(css(".night"))[0].strip_prefix("Night ") else "").to_int()
  NightNumber(number else panic("no night is shown"))
}

test "the address chooses the night, and one that's no night's gets tonight" {
  set_time_limit(120s)
  tab = open_night(365)
  expect night_shown(tab) == 365
  tab.visit("/")
  tonight = night_shown(tab)
  for address in ["/?night=0", "/?night=10000", "/?night=soon"] {
    tab.visit(address)
    expect night_shown(tab) == tonight
  }

  tab.close()
  wait(24h)
  later = open_night(0)
  expect night_shown(later) == tonight % 9999 + 1
}

test "another night has its own sights, and its link and address both name it" {
  tab = open_night(1)
  tab.click("Cast off")
  land(tab)
  tab.click("Another night")
  number = night_shown(tab)
  expect number != 1 and tab.address() == "/?night={number}"
  tab.click("Copy link")
  expect (tab.copied() else "").ends_with("/?night={number}")

  tab.click("Cast off")
  night = Night(number)
  expect tab.texts(css(".itinerary .name"))[0]
    == night.county.sights[night.suggestions()[0].sight].name
}
