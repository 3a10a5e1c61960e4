// Sources for tests to name.
pub const x: CellId = 0
pub const y: CellId = 1
pub const z: CellId = 2

pub fn notice_of(number: Int, versions: [(CellId, Version)]) -> Notice {
  Notice { value: :number(number), label: Frozen.of(Label(Map.of_pairs(versions))) }
}

test "the newest versions cover every source" {
  notices = [notice_of(0, [(x, 1), (y, 5)]), notice_of(0, [(y, 2), (z, 3)])]
  expect newest_versions(notices).entries() == [(x, 1), (y, 5), (z, 3)]
}
