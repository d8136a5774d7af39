import test_tabs { BoundingBox, css }
import ./balloon { Balloon }
import ./camera { Camera, Gaze }
import ./night { Night }
import ./testing/tabs { cast_off, open }

with test_tabs

test "the welcome screen fits each window, with a flight to go back to" {
  tab = cast_off(open("/?night=42"))
  tab.visit("/?night=7")
  for (width, tall) in [(360, 640), (844, 390), (1280, 720)] {
    tab.resize(width, tall, pixel_ratio: 0.25)
    box = tab.bounding_box(css(".welcome"))
    expect box.y >= 0.0 and box.x + box.width <= F64(width)
    expect not tab.overflows_horizontally(css(".welcome"))
  }
}

test "the welcome screen shows every choice, and keeps its words off her envelope" {
  set_time_limit(120s)
  tab = cast_off(open("/?night=42"))
  tab.visit("/?night=42&winds=turning")
  air = Night(42).air
  her = Balloon.at_launch(air).place
  for (width, tall) in [(390, 800), (844, 390), (360, 640), (800, 600), (1280, 720)] {
    tab.resize(width, tall, pixel_ratio: 0.25)
    camera = Camera.following(air.land, her, Gaze {}, F64(width), F64(tall))
    (foot, size) = (camera.project(her), camera.her_size(her))
    balloon = BoundingBox {
      x: foot.x - 0.37 * size,
      y: foot.y - 1.02 * size,
      width: 0.74 * size,
      height: 1.02 * size,
    }

    expect tab.count(css(".welcome button")) == 7
    for box in tab.bounding_boxes(css(".welcome :is(h1, p, span, button)")) {
      expect box.x >= 0.0 and box.x + box.width <= F64(width)
      expect box.y >= 0.0 and box.y + box.height <= F64(tall)
      expect not box.overlaps(balloon)
    }
  }
}
