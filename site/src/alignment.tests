import ./crossing { Crossing, Seed }
import ./sea { Sea }
import ./song { Edit }

test "a phrase that's altered, loses a click and is repeated credits each change to its singer" {
  var lineage = Lineage([Phrase { moan: :hum, clicks: 2 }])
  for change in [Change.alter_moan(:rise), Change.drop_click, Change.repeat_phrase] {
    expect lineage.pass_on(Edit { phrase: 0, change })
  }

  expect marks(lineage, 0, 0).map(mark => mark.changed_at) == [none, none, none]
  expect marks(lineage, 1, 0).map(mark => mark.changed_at) == [1, none, none]
  expect marks(lineage, 2, 0).map(mark => mark.changed_at) == [1, none, 2]
  expect marks(lineage, 3, 0).map(mark => mark.changed_at) == [1, none, 2, 3, 3]
  expect marks(lineage, 3, 0).map(mark => mark.index) == [0, 1, none, 2, 3]
  expect marks(lineage, 3, 0).map(mark => mark.start.to_fixed(2))
    == ["0.40", "1.47", "1.69", "2.14", "3.21"]
  expect column_width(lineage, 0).is_near(3.48, 0.001)
}

test "a ribbon has just the sounds that were sung, each below the one it came from" (
  sea: Sea,
  seed: Seed,
) {
  lineage = Crossing(sea, seed).lineage
  for stop, version in lineage.versions {
    for phrase, sung in version {
      drawn = marks(lineage, stop, phrase)
      heard = drawn.filter(mark => mark.index is not none)
      expect heard.map(mark => mark.sound) == sung.sounds()
      expect heard.filter_map(mark => mark.index) == List.filled_by(heard.size, index => index)
      expect drawn.all(mark => mark.end <= column_width(lineage, phrase) + 0.001)

      above = marks(lineage, max(stop - 1, 0), phrase)
      expect drawn.map(mark => mark.start).starts_with(above.map(mark => mark.start))
    }
  }
}

test "a ribbon shows every change up to its stop, and no later one" (sea: Sea, seed: Seed) {
  lineage = Crossing(sea, seed).lineage
  for stop in 0..=sea.stops {
    drawn = List.filled_by(sea.phrases, phrase => marks(lineage, stop, phrase)).flatten()
    credited = Set.of(drawn.filter_map(mark => mark.changed_at))
    expect credited == Set.of(List.filled_by(stop, step => step + 1))
  }
}
