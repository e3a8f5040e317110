#!/usr/bin/env node
// The sound's clock stands still while a device starts up or is interrupted, and the page's doesn't.
// This holds the built page's sound up, and checks that none of it is lost.
import assert from "node:assert/strict"
import { setTimeout as sleep } from "node:timers/promises"
import { with_browser } from "./helpers/browser.mjs"
import { transcribe } from "./helpers/listener.mjs"
import { lagoon_13 } from "./helpers/puzzles.mjs"
import { finish_recording, install_recorder, play_until } from "./helpers/recorder.mjs"

async function a_song_that_is_held_up_keeps_its_last_click(open) {
  const page = await open(lagoon_13.link, install_recorder)
  await page.begin_listen("The Elder")
  await play_until(page, 4.8)
  await sleep(6000)
  await play_until(page, 8)
  assert.equal(transcribe(await finish_recording(page)), "fall . trill . . growl . .")
}

async function after_the_reveal(page, label) {
  await page.place_and_reveal(lagoon_13.route)
  await page.wait_until(() => document.querySelector(".phrase.playing") !== null)
  await page.hush()
  await page.click(label)
}

async function in_the_guide(page, label) {
  await page.click("How to play")
  await page.wait_until(() => document.querySelector(".guide") !== null)
  await page.click(label)
}

// Each way of starting a sound, with all that it should play.
const performances = [
  [page => page.click("Listen to The Elder"), "fall . trill . . growl . ."],
  [page => in_the_guide(page, "A click is dropped"), "arch . . . arch . ."],
  [
    page => page.place_and_reveal(lagoon_13.route),
    "trill . . trill . trill . trill . trill . growl . . rise . .",
  ],
  [page => after_the_reveal(page, "Hear Coral's change"), "growl . . rise . ."],
  [page => after_the_reveal(page, "Play Ember's whole song"), "fall . trill . growl . ."],
  [page => after_the_reveal(page, "Coral's falling cry and 1 click"), "fall ."],
]

async function whatever_is_held_up_is_heard_whole_and_in_turn(open) {
  async function check([start, expected]) {
    const page = await open(lagoon_13.link, install_recorder)
    await start(page)
    await sleep(6000)
    let now = 0
    while (!(await page.is_quiet())) {
      await play_until(page, (now += 0.25))
      await sleep(200)
    }

    await play_until(page, now + 3)
    assert.equal(transcribe(await finish_recording(page)), expected)
  }

  await Promise.all(performances.map(check))
}

await with_browser(async open => {
  await a_song_that_is_held_up_keeps_its_last_click(open)
  await whatever_is_held_up_is_heard_whole_and_in_turn(open)
})
