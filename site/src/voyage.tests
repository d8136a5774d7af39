import ./camera { Gaze }

type Deed = fly(Order, seconds: u8) | glance(turn: u8, share: u8)

fn do(edit voyage: Voyage, deed: Deed) {
  match deed {
    :fly(order, seconds) => for _ in 0..seconds { voyage.advance(order) }
    :glance(turn, share) => {
      (land, time) = (voyage.outing.night.air.land, F64(share) / 256.0)
      gaze = Gaze { bearing: F64(turn) }
      voyage.look(Camera.following(land, voyage.outing.her_place(time), gaze, 1280.0, 720.0), time)
    }
  }
}

test "a diary has a step for each change of order, and for each look that charted something" {
  var voyage = Voyage(Night(42))
  for deed in [Deed.fly(:land, 30), :glance(0, 0)] { do(edit voyage, deed) }

  voyage.launch(30.0)
  for deed in [Deed.glance(0, 0), :fly(:hold(240), 5), :glance(0, 0), :fly(:hold(240), 2)] {
    do(edit voyage, deed)
  }

  voyage.advance(:land)
  steps = (voyage.diary else panic("she has cast off")).steps
  expect steps[0] is :look(_, _) and steps[1..] == [Step.drift(:hold(240), 7), :drift(:land, 1)]
}
