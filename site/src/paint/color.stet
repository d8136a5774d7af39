// Each part runs from 0 to 255.
pub data Color { red: F64, green: F64, blue: F64 }
pub Color is vector

pub fn rgb(red: F64, green: F64, blue: F64) -> Color { Color { red, green, blue } }

pub fn Color.toward(self, other: Color, share: F64) -> Color { self + (other - self) * share }

const hex_pairs = List.filled_by(256, n => n.hex(2))

// A browser reads this form the fastest, and it's given thousands of colors in each frame.
pub fn Color.css(self) -> Text {
  "#{hex_pairs[byte(@red)]}{hex_pairs[byte(@green)]}{hex_pairs[byte(@blue)]}"
}

pub fn Color.faded(self, opacity: F64) -> Text {
  "rgba({byte(@red)},{byte(@green)},{byte(@blue)},{opacity.to_fixed(3)})"
}

fn byte(part: F64) -> Int { part.to_int_clamped(0, 255) }

// What everything fades to with distance.
pub const haze = rgb(44.0, 62.0, 104.0)

// The soft round lights that the painter has ready.
pub table Light | color: Color {
  lamp          | rgb(255.0, 178.0, 84.0)
  fire          | rgb(255.0, 120.0, 44.0)
  white         | rgb(222.0, 234.0, 255.0)
  rose          | rgb(255.0, 96.0, 150.0)
  leaf          | rgb(150.0, 255.0, 150.0)
  moon          | rgb(128.0, 160.0, 230.0)
  smoke         | rgb(190.0, 202.0, 228.0)
}

expect rgb(0.0, 100.0, 300.0).toward(rgb(10.0, 0.0, 300.0), 0.5).css() == "#0532ff"
