test "with room for everything, each dish gets its best number" {
  offers = [Offer { batch: 10, profits: [0, 5, 8, 7] }, Offer { batch: 5, profits: [0, -1] }]
  expect share(offers, 100) == [2, 0]
}

test "the best batch is passed over if two others fill the room better" {
  offers = [Offer { batch: 60, profits: [0, 70] }, Offer { batch: 50, profits: [0, 50, 100] }]
  expect share(offers, 100) == [0, 2]
  expect share(offers, 99) == [1, 0]
  expect share(offers, 49) == [0, 0]
}

test "a batch that adds nothing isn't prepared" {
  expect share([Offer { batch: 1, profits: [0, 4, 4] }], 9) == [1]
}

test "no dishes and no room are handled" {
  expect share([], 9).is_empty()
  expect share([Offer { batch: 1, profits: [0, 4] }], 0) == [0]
}
