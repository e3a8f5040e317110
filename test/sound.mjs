#!/usr/bin/env node
// Listens to the built page. The page tests use a fake speaker, so this is what checks the real one.
import assert from "node:assert/strict"
import { setTimeout as sleep } from "node:timers/promises"
import { with_browser } from "./helpers/browser.mjs"
import { bursts, clip, decibels, hertz_at, transcribe } from "./helpers/listener.mjs"
import { ice_13 } from "./helpers/puzzles.mjs"
import { finish_recording, install_recorder, play_until } from "./helpers/recorder.mjs"

// Between them, these two crossings have every voice, every moan, and from no clicks to three.
const crossings = {
  [ice_13.link]: {
    "The Elder": "hum . arch . rise . fall . .",
    Brine: "hum . arch . growl . fall . .",
    Drift: "trill . arch . growl . fall . .",
    Fathom: "trill . arch . growl . fall .",
    Alba: "trill . arch growl . fall .",
    Ember: "trill . trill . arch growl . fall .",
    Coral: "trill . trill . arch arch growl . fall .",
  },
  "/?sea=strait&song=13": {
    "The Elder": "dip . arch . . . hum . . .",
    Coral: "dip . arch . . . arch . . . hum . . .",
    Ember: "dip . dip . arch . . . arch . . . hum . . .",
    Drift: "dip . dip . arch . . . arch . . . hum . .",
    Gale: "dip . dip . arch . . . arch . . . rise . .",
  },
}

// Long enough for any song and its echo, in seconds.
const turn = 13

async function each_whale_is_heard_to_sing_its_version(open) {
  for (const [address, songs] of Object.entries(crossings)) {
    const page = await open(address, install_recorder)
    for (const [index, name] of Object.keys(songs).entries()) {
      await page.begin_listen(name)
      await play_until(page, (index + 1) * turn)
      await page.hush()
    }

    const recording = await finish_recording(page)
    assert(recording.every(sample => Math.abs(sample) < 1), "the sound clips")
    for (const [index, [name, song]] of Object.entries(songs).entries()) {
      const heard = clip(recording, index * turn, (index + 1) * turn)
      assert.equal(`${name}: ${transcribe(heard)}`, `${name}: ${song}`)

      // A song begins with a breath of 0.4 seconds, and the ribbons light up by that.
      const { start } = bursts(heard)[0]
      assert(0.35 < start && start < 0.55, `${name} began after ${start} seconds`)
    }
  }
}

// The Elder hums at 247 Hz until 1.3 seconds, and Brine at 196 Hz.
async function hush_fades_a_song_out_and_the_next_is_heard(open) {
  const page = await open(ice_13.link, install_recorder)
  await page.begin_listen("The Elder")
  await play_until(page, 0.9)
  await page.hush()
  await play_until(page, 8)
  await page.begin_listen("Brine")
  await play_until(page, 8 + turn)

  const recording = await finish_recording(page)
  const [hushed, next] = [clip(recording, 0, 8), clip(recording, 8, 8 + turn)]
  assert.deepEqual(bursts(hushed).map(burst => burst.end < 1), [true])
  assert(decibels(clip(hushed, 0.91, 0.92))[0] > -23, "it was cut off, which sounds like a click")
  assert(Math.max(...decibels(clip(hushed, 4, 8))) < -80, "it never fell silent")
  assert.equal(transcribe(next), "hum . arch . growl . fall . .")
  for (const [song, pitch] of [[hushed, 247], [next, 196]]) {
    const hertz = hertz_at(clip(song, 0.6, 0.8), 0.5)
    assert(Math.abs(hertz / pitch - 1) < 0.02, `a hum at ${pitch} Hz was heard at ${hertz}`)
  }
}

const listens = () => document.querySelector(".listens").textContent

async function a_browser_that_makes_no_sound_costs_no_listen(open) {
  for (const refuse of [() => (window.refuses_sound = true), () => delete window.AudioContext]) {
    const page = await open(ice_13.link, install_recorder)
    await page.run(refuse)
    await page.click("Listen to The Elder")
    await page.wait_until(() => document.querySelector(".prompt .warning") !== null)
    assert.equal(await page.run(listens), "4 left")
  }
}

async function leaving_while_the_speaker_wakes_costs_no_listen(open) {
  const page = await open(ice_13.link, install_recorder)
  async function sail_to(index, cards) {
    await page.run(index => document.querySelectorAll("[role=tab]")[index].click(), index)
    await page.wait_until(cards => document.querySelectorAll(".singer").length === cards, cards)
  }

  await page.run(() => void (window.waking = new Promise(done => (window.finish_waking = done))))
  await page.click("Listen to The Elder")
  await page.wait_until(() => window.recorder !== undefined)
  await sail_to(0, 4)
  await page.run(() => finish_waking())
  await sleep(200)
  assert.equal(await page.run(listens), "6 left")
  await sail_to(3, 7)
  assert.equal(await page.run(listens), "4 left")
}

await with_browser(async open => {
  await each_whale_is_heard_to_sing_its_version(open)
  await hush_fades_a_song_out_and_the_next_is_heard(open)
  await a_browser_that_makes_no_sound_costs_no_listen(open)
  await leaving_while_the_speaker_wakes_costs_no_listen(open)
})
