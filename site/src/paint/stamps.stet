// Small pictures that are painted once and then stamped all over the view, which is much quicker
// than painting each afresh.
import browser
import math { tau }
import ./color { Light, haze, rgb }
import ./scatter { scatter }

const glow_size = 96

pub const tree_shapes = 4

const large_tree = 112
const small_tree = 28
const haze_steps = 16

pub type Stamps {
  glows: List<ImageBitmap>,
  // There's a row for each shape of tree, which gets hazier from left to right. A large stamp
  // sparkles if it's shrunk a long way, so there are two sizes.
  large_trees: ImageBitmap,
  small_trees: ImageBitmap,
}

pub fn Stamps.new() -> Stamps {
  Stamps {
    glows: Light.all.map(light => glow_picture(light)),
    large_trees: tree_sheet(large_tree),
    small_trees: tree_sheet(small_tree),
  }
}

pub fn Stamps.glow(self, light: Light) -> read ImageBitmap { @glows[Int(light)] }

// Stamps a tree with its foot at x and y.
pub fn Stamps.tree(
  self,
  pen: CanvasRenderingContext2D,
  shape: Int,
  haziness: F64,
  x: F64,
  y: F64,
  height: F64,
) {
  column = (haziness * F64(haze_steps - 1)).round().to_int_clamped(0, haze_steps - 1)
  (sheet, size) = if height > F64(small_tree) {
    (@large_trees, large_tree)
  } else {
    (@small_trees, small_tree)
  }

  (left, top) = (x - height / 2.0, y - 0.94 * height)
  pen.draw_image(sheet, column * size, shape * size, size, size, left, top, height, height)
}

fn glow_picture(light: Light) -> ImageBitmap {
  picture = OffscreenCanvas(glow_size, glow_size)
  pen = picture.get_context("2d") else panic("there is no 2D canvas")
  radius = glow_size / 2
  fade = pen.create_radial_gradient(radius, radius, 0, radius, radius, radius)
  for step in 0..=12 {
    out = F64(step) / 12.0
    fade.add_color_stop(out, light.color.faded((1.0 - out).powi(2) * (1.0 + out * out)))
  }

  pen.fill_style = fade
  pen.fill_rect(0, 0, glow_size, glow_size)
  picture.transfer_to_image_bitmap()
}

fn tree_sheet(tree_size: Int) -> ImageBitmap {
  sheet = OffscreenCanvas(haze_steps * tree_size, tree_shapes * tree_size)
  pen = sheet.get_context("2d") else panic("there is no 2D canvas")
  for shape in 0..tree_shapes {
    for column in 0..haze_steps {
      pen.set_transform(tree_size, 0, 0, tree_size, column * tree_size, shape * tree_size)
      paint_tree(pen, shape, F64(column) / F64(haze_steps - 1))
    }
  }

  sheet.transfer_to_image_bitmap()
}

// Paints a tree in a square of size 1. Each clump of leaves has a rim of moonlight along its top.
fn paint_tree(pen: OffscreenCanvasRenderingContext2D, shape: Int, haziness: F64) {
  dark = rgb(10.0, 24.0, 37.0).toward(haze, haziness).css()
  pen.fill_style = dark
  pen.fill_rect(0.47, 0.6, 0.06, 0.35)

  // The first shape is a poplar, and the rest are broad.
  spread = if shape == 0 { 0.06 } else { 0.28 }
  for clump in 0..15 {
    down = F64(clump) / 14.0
    radius = 0.09 + 0.06 * scatter(shape, clump, 1)
    sway = (F64(clump) * 2.4 + F64(shape)).sin() * spread * (0.3 + 2.3 * down * (1.2 - down))
    (x, y) = (0.5 + sway, 0.2 + 0.5 * down)
    rim = rgb(40.0, 72.0, 90.0).toward(rgb(14.0, 32.0, 46.0), down).toward(haze, haziness).css()
    for (color, drop) in [(rim, 0.0), (copy dark, 0.028)] {
      pen.fill_style = color
      pen.begin_path()
      pen.arc(x - 0.4 * drop, y + drop, radius, 0, tau)
      pen.fill()
    }
  }
}
