import ./testing/voyages { do }

test "a diary has a step for each change of order, and for each look that charted something" {
  var voyage = Voyage(Night(42))
  do(edit voyage, [:fly(:land, 30), :glance(0, 0)])
  voyage.launch(30.0)
  do(edit voyage, [:glance(0, 0), :fly(:hold(240), 5), :glance(0, 0), :fly(:hold(240), 2)])
  voyage.advance(:land)
  steps = (voyage.diary else panic("she has cast off")).steps
  expect steps[0] is :look(_, _) and steps[1..] == [Step.drift(:hold(240), 7), :drift(:land, 1)]
}
