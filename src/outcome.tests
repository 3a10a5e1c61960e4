import ./notice { notice_of, x, y, z }

test "a merged label covers every source of its inputs" {
  inputs = [notice_of(0, [(x, 1), (y, 5)]), notice_of(0, [(y, 5), (z, 3)])]
  expect merged_label(inputs).entries() == [(x, 1), (y, 5), (z, 3)]
}
