import test_tabs { css, open_tab, wait }

with test_tabs

test "the view has a dark sky, with the moon a little to the right of north" {
  tab = open_tab("/")
  tab.resize(640, 360)
  wait(100ms)
  expect tab.color_at(css(".scene"), 40.0, 10.0).r < 40
  expect tab.color_at(css(".scene"), 461.0, 47.0).r > 200
}
