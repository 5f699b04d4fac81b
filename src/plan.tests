expect enroll([4, 4, 4, 4, 4], 3).map(room => room.stripe) == [0, 1, 2, 0, 1]
expect enroll([2, 9, 3, 4], 2).map(room => room.stripe) == [1, 0, 1, 1]

test "no stripe has more places than another by over one center's worth" (capacities: List<u8>) {
  stripes = each(1, 2, 5)
  rooms = enroll(capacities.map(capacity => Size(capacity)), stripes)
  places = List
    .filled_by(stripes, stripe => {
      rooms.filter(room => room.stripe == stripe).sum(room => room.capacity)
    })
    .sorted()
  expect places[stripes - 1] - places[0] <= (capacities.max() else 0)
}
