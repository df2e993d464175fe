import ./planes { small_plane }

test "the tally counts each pair once" {
  expect tally_of(small_plane())
    == Tally { clean: 2, widest_margin: 18, dirty_by_order: [2, 0, 1, 0, 1] }
}
