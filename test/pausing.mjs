#!/usr/bin/env node
// Pauses the built page's listens, and writes down what the real speaker plays.
import assert from "node:assert/strict"
import { setTimeout as sleep } from "node:timers/promises"
import { with_browser } from "./helpers/browser.mjs"
import { bursts, clip, decibels, transcribe } from "./helpers/listener.mjs"
import { ice_77, lagoon_13 } from "./helpers/puzzles.mjs"
import { finish_recording, install_recorder, play_until } from "./helpers/recorder.mjs"

const label_is = label => document.querySelector(".pause")?.textContent === label

async function press(page, label) {
  await page.wait_until(label_is, label)
  await page.run(() => document.querySelector(".pause").click())
  await page.wait_until(label_is, label === "Pause" ? "Go on" : "Pause")
}

// This runs in the page. It counts what the speaker starts, so that a test can wait for that.
function count_starts() {
  const start = AudioBufferSourceNode.prototype.start
  window.starts = 0
  AudioBufferSourceNode.prototype.start = function (...args) {
    window.starts += 1
    start.apply(this, args)
  }
}

const wait_for_starts = (page, count) => page.wait_until(count => starts === count, count)

async function listen_to_the_elder(open, address = lagoon_13.link) {
  const page = await open(address, install_recorder)
  await page.run(count_starts)
  await page.begin_listen("The Elder")
  return page
}

// Each piece begins ten seconds after the last, and all but the last are paused at the given time.
async function hear_in_pieces(page, pauses) {
  const before = await page.run(() => starts)
  for (const [index, time] of pauses.entries()) {
    await play_until(page, 10 * index + time)
    await press(page, "Pause")
    await play_until(page, 10 * index + 10)
    await press(page, "Go on")
    await wait_for_starts(page, before + index + 1)
  }

  await play_until(page, 10 * pauses.length + 12)
  await page.wait_until(() => document.querySelector(".pause") === null)
  const recording = await finish_recording(page)
  for (const [index, time] of pauses.entries()) {
    const after = clip(recording, 10 * index + time + 2, 10 * index + 10)
    assert.deepEqual(bursts(after), [], "she was still singing after two seconds")
  }

  const end_of = index => 10 * index + (index < pauses.length ? 10 : 12)
  return [...pauses, null].map((_, index) => transcribe(clip(recording, 10 * index, end_of(index))))
}

// The Elder's moans begin 0.4, 1.92 and 3.66 seconds in, and each takes 0.9.
const pausings = [
  [[1.7], ["fall .", "trill . . growl . ."]],
  [[3.45], ["fall . trill . .", "growl . ."]],
  [[1.7, 1.9], ["fall .", "trill . .", "growl . ."]],
  [[0.1, 0.85], ["", "fall .", "trill . . growl . ."]], // Before a moan, and halfway through it.
  [[1.86], ["fall .", "trill . . growl . ."]], // Either side of the last moment to hold a moan back.
  [[1.88], ["fall . trill . .", "growl . ."]],
  [[3.1], ["fall . trill . .", "growl . ."]], // Between two clicks.
]

async function a_paused_song_is_heard_whole_and_once(open) {
  for (const [pauses, pieces] of pausings) {
    assert.deepEqual(await hear_in_pieces(await listen_to_the_elder(open), pauses), pieces)
  }
}

async function a_long_song_can_be_paused_between_a_phrase_and_its_repeat(open) {
  const page = await listen_to_the_elder(open, ice_77.link)
  await page.hush()
  await page.begin_listen("Coral")
  const pieces = await hear_in_pieces(page, [1, 3.35])
  assert.deepEqual(pieces, ["rise . .", "rise . . hum .", "trill fall . . fall . ."])
}

// The page's clock runs on meanwhile, so this fails if a pause goes by that one.
async function a_song_that_is_held_up_is_paused_where_its_sound_has_got_to(open) {
  const page = await listen_to_the_elder(open)
  await sleep(6000)
  assert.deepEqual(await hear_in_pieces(page, [0.85]), ["fall .", "trill . . growl . ."])
}

async function go_on_waits_for_the_phrase_to_end(open) {
  const page = await listen_to_the_elder(open)
  await play_until(page, 0.85)
  for (const label of ["Pause", "Go on", "Pause", "Go on"]) await press(page, label)
  await sleep(300)
  await play_until(page, 1.8)
  await wait_for_starts(page, 2)
  await play_until(page, 10)
  assert.equal(transcribe(await finish_recording(page)), "fall . trill . . growl . .")
}

async function hush_fades_out_a_phrase_that_is_being_finished(open) {
  const page = await listen_to_the_elder(open)
  await play_until(page, 0.85)
  await press(page, "Pause")
  await page.hush()
  await play_until(page, 8)
  const recording = await finish_recording(page)
  assert.deepEqual(bursts(recording).map(burst => burst.end < 1), [true])
  assert(Math.max(...decibels(clip(recording, 4, 8))) < -80, "it never fell silent")
}

await with_browser(async open => {
  await Promise.all([
    a_paused_song_is_heard_whole_and_once(open),
    a_long_song_can_be_paused_between_a_phrase_and_its_repeat(open),
    a_song_that_is_held_up_is_paused_where_its_sound_has_got_to(open),
    go_on_waits_for_the_phrase_to_end(open),
    hush_fades_out_a_phrase_that_is_being_finished(open),
  ])
})
