// A number from 0 to 1 that looks random, and is always the same for the same three numbers. The
// scenery uses it, so that any part of an endless country can be drawn by itself.
pub fn scatter(a: Int, b: Int, salt: Int) -> F64 {
  var bits =
    (u32.wrap(a) *% 374761393) +% (u32.wrap(b) *% 668265263) +% (u32.wrap(salt) *% 2246822519)
  bits = (bits ^ (bits >> 15)) *% 2246822507
  bits = (bits ^ (bits >> 13)) *% 3266489909
  F64(bits ^ (bits >> 16)) / 4294967296.0
}

test "it's always from 0 to 1" (a: Int, b: Int, salt: Int) {
  expect 0.0 <= scatter(a, b, salt) < 1.0
}
