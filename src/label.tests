// Up to 255 sources, so that a label has several blocks. They're given in no particular order.
fn zeros(count: u8) -> Versions {
  Map.of_pairs(List.filled_by(count, index => (CellId(index * 37 % 256), Version(0))))
}

fn sorted_entries(versions: Versions) -> List<(CellId, Version)> {
  versions.keys().sorted().map(source => (source, versions[source]))
}

fn expect_compared_like_maps(label: Label, versions: Versions, other: Label, others: Versions) {
  expect label.changes_from(other)
    == sorted_entries(versions).filter(((source, version)) => others.get(source) != version)
  expect label.is_within(other)
    == versions.all((source, version) => others.get(source) is some(its) and version <= its)
}

test "a label is like a map, and changing a copy leaves it alone" (
  count: u8,
  other_count: u8,
  edits: List<(u8, u8)>,
) {
  var versions = zeros(count), label = Label(zeros(count))
  for (source, version) in edits {
    if not versions.has(source) { continue }
    (earlier, earlier_versions) = (copy label, copy versions)
    label.set(source, version)
    versions[source] = version
    expect_compared_like_maps(label, versions, earlier, earlier_versions)
    expect_compared_like_maps(earlier, earlier_versions, label, versions)
  }

  expect label == Label(versions) and label.entries() == sorted_entries(versions)
  expect every source in 0..=256 { label.get(source) == versions.get(source) }
  expect_compared_like_maps(label, versions, Label(zeros(other_count)), zeros(other_count))
}

expect Label.of(3, 7) == Label(Map.of_pairs([(3, 7)]))
