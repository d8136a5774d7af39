import test_tabs { BrowserTab, css, wait }
import ./night { Night }
import ./testing/tabs { cast_off, land, open_small }

with test_tabs

fn night_shown(tab: BrowserTab) -> NightNumber {
  number = (tab.texts(css(".night"))[0].strip_prefix("Night ") else "").to_int()
  NightNumber(number else panic("no night is shown"))
}

test "the address chooses the night, and one that's no night's gets tonight" {
  set_time_limit(120s)
  tab = open_small(365)
  expect night_shown(tab) == 365
  tab.visit("/")
  tonight = night_shown(tab)
  for address in ["/?night=0", "/?night=10000", "/?night=soon"] {
    tab.visit(address)
    expect night_shown(tab) == tonight
  }

  tab.close()
  wait(24h)
  later = open_small(0)
  expect night_shown(later) == tonight % 9999 + 1
}

test "another night has its own sights, and its link and address both name it" {
  tab = cast_off(open_small(1))
  land(tab)
  tab.click("Another night")
  number = night_shown(tab)
  expect number != 1 and tab.address() == "/?night={number}&winds=steady"
  tab.click("Copy link")
  expect (tab.copied() else "").ends_with("/?night={number}&winds=steady")

  tab.click("Cast off")
  night = Night(number)
  expect tab.texts(css(".itinerary .name"))[0]
    == night.county.sights[night.suggestions()[0].sight].name
}

fn winds_shown(tab: BrowserTab) -> List<Text> { tab.texts(css(".welcome [aria-pressed='true']")) }

test "the address says which winds, or else they're steady just if it names a night" {
  set_time_limit(120s)
  tab = open_small(42)
  for query in ["night=42", "night=42&winds=steady", "winds=steady", "night=42&winds=wild"] {
    tab.visit("/?" + query)
    expect winds_shown(tab) == ["Steady winds"]
  }

  for query in ["", "night=42&winds=turning", "winds=turning", "night=0"] {
    tab.visit("/?" + query)
    expect winds_shown(tab) == ["Turning winds"]
  }
}

test "her choice of winds is in the address and the link, and lasts through other flights" {
  set_time_limit(120s)
  winds = each(Winds.all)
  tab = open_small(42)
  tab.click("Turning winds")
  tab.click(winds.title)
  tab.click("Copy link")
  expect tab.address() == "/?night=42&winds={winds.name}"
  expect (tab.copied() else "").ends_with(tab.address())

  tab.click("Cast off")
  land(tab)
  tab.click("Fly this night again")
  expect winds_shown(tab) == [winds.title] and night_shown(tab) == 42
  tab.click("Another night")
  expect winds_shown(tab) == [winds.title]
  expect tab.address() == "/?night={night_shown(tab)}&winds={winds.name}"
}
