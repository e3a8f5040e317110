test "a part follows the Elder's until it's set, and again once it's cleared" {
  var sketches = Sketches()
  sketches.set(:elder, 0, :moan(:fall))
  sketches.set(:alba, 0, :clicks(0))
  expect sketches.shown(:alba, 0) == Parts { moan: :fall, clicks: 0 }
  sketches.set(:elder, 0, :moan(:dip))
  sketches.set(:elder, 0, :clicks(3))
  expect sketches.shown(:alba, 0) == Parts { moan: :dip, clicks: 0 }
  sketches.set(:alba, 0, :clicks(none))
  expect sketches.shown(:alba, 0) == Parts { moan: :dip, clicks: 3 }
  expect sketches.shown(:alba, 1) == Parts {}
}

test "a part that's set stays, even if it was the same as the Elder's" {
  var sketches = Sketches()
  for whale in [Whale.elder, Whale.alba] { sketches.set(whale, 2, :moan(:hum)) }
  sketches.set(:elder, 2, :moan(each(none, some(Moan.rise))))
  expect sketches.shown(:alba, 2).moan == :hum and sketches.is_sketched(:lagoon, :alba)
}

test "a whale is sketched only while a part of its own is set" {
  (setting, clearing) = each(
    (Setting.moan(:hum), Setting.moan(none)),
    (Setting.clicks(0), Setting.clicks(none)),
    (Setting.twice(true), Setting.twice(false)),
  )
  var sketches = Sketches()
  sketches.set(:elder, 3, :moan(:fall))
  expect not sketches.is_sketched(:ice, :alba)
  sketches.set(:alba, 3, setting)
  expect sketches.is_sketched(:ice, :alba)
  sketches.set(:alba, 3, clearing)
  expect not sketches.is_sketched(:ice, :alba)
}

test "the Elder never sings a phrase twice" {
  var sketches = Sketches()
  sketches.set(:elder, 0, :twice(true))
  expect not sketches.is_sketched(:lagoon, :elder)
}
