#!/usr/bin/env node
// Watches the page's live regions from the press of Listen, while the speaker is slow to wake, so
// that even words which are there for an instant are caught.
import assert from "node:assert/strict"
import { with_browser } from "./helpers/browser.mjs"
import { lagoon_13 } from "./helpers/puzzles.mjs"
import { install_recorder } from "./helpers/recorder.mjs"

// This runs in the page, and writes down each new thing that a live region holds.
function watch_live_regions() {
  const selector = "[role=status], [role=alert], [role=log], [aria-live], output"
  const words = () => [...document.querySelectorAll(selector)].map(region => region.textContent)
  let before = words()
  window.announced = []
  new MutationObserver(() => {
    announced.push(...words().filter(now => now !== "" && !before.includes(now)))
    before = words()
  }).observe(document.body, { subtree: true, childList: true, characterData: true, attributes: true })
}

const shows = words => document.querySelector(".prompt").textContent.includes(words)

async function listen_while_the_speaker_is_slow(page, name, meanwhile) {
  await page.run(watch_live_regions)
  await page.run(() => void (window.waking = new Promise(done => (window.finish_waking = done))))
  await page.click(`Listen to ${name}`)
  await meanwhile()
  await page.run(() => finish_waking())
  await page.wait_until(shows, `${name} is singing…`)
  assert.deepEqual(await page.run(() => announced), [])
  await page.hush()
}

// A device may go back to sleep between listens.
async function a_move_before_the_first_moan_waits_for_the_end(open) {
  const page = await open(lagoon_13.link, install_recorder)
  await page.begin_listen("The Elder")
  await page.hush()
  await page.run(() => void Object.defineProperty(recorder, "state", { value: "suspended" }))
  await listen_while_the_speaker_is_slow(page, "Alba", async () => {
    await page.click("Put Ember at stop 1")
    await page.wait_until(shows, "2 whales still to place.")
  })
  assert.deepEqual(await page.run(() => announced), ["2 whales still to place."])
}

async function an_old_warning_goes_without_a_word(open) {
  const page = await open(lagoon_13.link, install_recorder)
  await page.run(() => (window.refuses_sound = true))
  await page.click("Listen to The Elder")
  await page.wait_until(shows, "This browser wouldn't play any sound")
  await page.run(() => (window.refuses_sound = false))
  await listen_while_the_speaker_is_slow(page, "The Elder", async () => {})
}

await with_browser(async open => {
  await a_move_before_the_first_moan_waits_for_the_end(open)
  await an_old_warning_goes_without_a_word(open)
})
