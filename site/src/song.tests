const whoop = Phrase { moan: :rise, clicks: 2 }
const growl = Phrase { moan: :growl, clicks: 0 }

test "a song is heard as its moans and clicks, with a repeated phrase twice" {
  heard = sounds([Phrase { moan: :rise, clicks: 1, is_repeated: true }, growl, whoop])
  expect heard
    == [:moan(:rise), :click, :moan(:rise), :click, :moan(:growl), :moan(:rise), :click, :click]
}

test "each change alters one part of a phrase" {
  expect whoop.changed(:alter_moan(:hum)) == Phrase { moan: :hum, clicks: 2 }
  expect whoop.changed(:drop_click) == Phrase { moan: :rise, clicks: 1 }
  expect whoop.changed(:repeat_phrase) == Phrase { moan: :rise, clicks: 2, is_repeated: true }
}

test "a change that would be heard as no edit, or as two, is refused" (change: Change) {
  expect whoop.changed(:alter_moan(:rise)) is none
  expect growl.changed(:drop_click) is none
  expect Phrase { ..whoop, is_repeated: true }.changed(change) is none
}

test "an edit turns one song into another only if nothing else differs" {
  drop = Edit { phrase: 1, change: :drop_click }
  dropped = Phrase { moan: :rise, clicks: 1 }
  expect drop.turns([growl, whoop, growl], [growl, dropped, growl])
  expect not drop.turns([growl, whoop, growl], [growl, whoop, growl])
  expect not drop.turns([growl, whoop, growl], [whoop, dropped, growl])
  expect not drop.turns([growl, whoop, growl], [growl, dropped, whoop])
  expect not drop.turns([growl, whoop, growl], [growl, dropped])
  expect not drop.turns([whoop], [dropped])
}
