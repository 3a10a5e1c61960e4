// Sources for tests to name.
pub const x: CellId = 0
pub const y: CellId = 1
pub const z: CellId = 2

pub fn notice_of(number: Int, versions: [(CellId, Version)]) -> Notice {
  Notice { value: :number(number), label: Frozen.of(Label(Map.of_pairs(versions))) }
}
