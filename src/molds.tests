test "every mold is one honeycomb, with room to reach the bell" {
  mold = (molds_for(:easy) + molds_for(:hard))[each(0..9)]
  parity = (mold.mouthpiece.column + mold.mouthpiece.row) % 2
  expect (mold.room + mold.bell).all(spot => (spot.column + spot.row) % 2 == parity)
  expect mold.room.any(spot => spot.touches(mold.mouthpiece))
  expect mold.bell.all(bell => mold.room.any(spot => spot.touches(bell)))
}
