stet 56 sha384:658c0ceddce032c2ec93ad0d6c2df790ca35b82e3f3ce2910de0543e517042ed50e513aa28f6096ac7d51be6bb79e9c1

// The sites that the page may load from or send to. It checks each address against this as it runs (stet doc NEEDS, Pages).
limits site
  may connect to self

  // A view has to wait for `Round.answer`. It can't make the crossing again,
  only site/src/round may use site/src/crossing.Crossing.new
  only site/src/logbook may use site/src/round.Round.new
  only site/src/game may use site/src/logbook.Logbook.new, site/src/logbook.Logbook.begin, site/src/logbook.Logbook.abandon
  only site/src/game, site/src/logbook, site/src/sharing may use site/src/round.Round.seed

  // nor play on with a copy of the round, where a listen or a reveal would cost nothing,
  only site/src/logbook may use site/src/round.Round.listen, site/src/round.Round.finish
  only site/src/game may use site/src/logbook.Logbook.listen, site/src/logbook.Logbook.finish

  // nor read the round in its saved form.
  only site/src/game may use Storage, storage.slot
  nobody may use json.encode, json.encode_to, json.encode_deep, json.encode_deep_to, json.encode_raw
  nobody may use json.any_encode, json.fill, json.fill_raw, json.Writer.put

  // There's one way to make a sound, so two songs never overlap.
  only site/src/playback may use site/src/speaker.Speaker
  only site/src/speaker may use Media

  // The reveal's views scroll the page through following, which gives way to the player.
  only site/src/following, site/src/sketching may use Window.scroll_into_view

ui site/
