import ./song { Change }

const original: Song = [Phrase { moan: :rise, clicks: 3 }, Phrase { moan: :hum, clicks: 1 }]

fn pass(edit lineage: Lineage, phrase: Size, change: Change) -> Bool {
  lineage.pass_on(Edit { phrase, change })
}

test "each version inherits every earlier change" {
  var lineage = Lineage(original)
  expect pass(edit lineage, 0, :drop_click)
  expect pass(edit lineage, 1, :alter_moan(:growl))
  expect pass(edit lineage, 0, :repeat_phrase)
  expect lineage.versions == [
    [Phrase { moan: :rise, clicks: 3 }, Phrase { moan: :hum, clicks: 1 }],
    [Phrase { moan: :rise, clicks: 2 }, Phrase { moan: :hum, clicks: 1 }],
    [Phrase { moan: :rise, clicks: 2 }, Phrase { moan: :growl, clicks: 1 }],
    [Phrase { moan: :rise, clicks: 2, is_repeated: true }, Phrase { moan: :growl, clicks: 1 }],
  ]
}

test "an altered moan can't be put back, altered again or moved to another phrase" {
  var lineage = Lineage(original)
  expect pass(edit lineage, 0, :alter_moan(:fall))
  expect not pass(edit lineage, 0, :alter_moan(:rise))
  expect not pass(edit lineage, 0, :alter_moan(:trill))
  expect not pass(edit lineage, 1, :alter_moan(:rise))
  expect not pass(edit lineage, 1, :alter_moan(:fall))
  expect lineage.versions.size == 2
}

test "a phrase loses only one click, and isn't touched once it's repeated" {
  var lineage = Lineage(original)
  expect pass(edit lineage, 0, :drop_click)
  expect not pass(edit lineage, 0, :drop_click)
  expect pass(edit lineage, 1, :repeat_phrase)
  expect not pass(edit lineage, 1, each(Change.drop_click, Change.repeat_phrase))
}

test "an edit of a phrase that isn't there is refused" {
  var lineage = Lineage(original)
  expect not pass(edit lineage, 2, :repeat_phrase)
}

test "an original that has one moan twice is no song" {
  expect not has_distinct_moans(original + [Phrase { moan: :rise, clicks: 1 }])
}
