#!/usr/bin/env node
// Pause and Go on, while the sound takes a while to wake. A page test's speaker always answers at once.
import assert from "node:assert/strict"
import { with_browser } from "./helpers/browser.mjs"
import { ice_77 } from "./helpers/puzzles.mjs"
import { install_recorder } from "./helpers/recorder.mjs"

const first_moan = `[aria-label="The Elder's phrase 1, moan"]`

// These run in the page.
const advice = () => document.querySelector(".prompt p").textContent
const has_pause = () => document.querySelector(".pause") !== null
const is_list_open = () => document.querySelector("[role=option]") !== null

// By the second frame, the page has drawn what happened before the first.
async function settle(page) {
  await page.next_frame()
  await page.next_frame()
}

async function pause_works_past_a_list_that_was_opened_before_it_was_there(open, pointer) {
  const page = await open(ice_77.link, install_recorder)
  if (pointer === "finger") await page.resize_to_a_phone()
  await page.run(part => document.querySelector(part).scrollIntoView({ block: "center" }), first_moan)

  // It takes a second and a half, or on a busy machine until the list has been opened.
  await page.run(() => {
    const allowed = new Promise(done => (window.allow_waking = done))
    window.waking = Promise.all([allowed, new Promise(done => setTimeout(done, 1500))])
  })
  await page.click("Listen to The Elder")
  await page.press(first_moan, { pointer })
  await page.wait_until(is_list_open)
  assert.equal(await page.run(has_pause), false)
  await page.run(() => allow_waking())

  await page.wait_until(has_pause)
  await settle(page)
  assert.equal(await page.run(advice), "The Elder is singing…")
  assert.equal(await page.run(is_list_open), true)
  await page.press(".pause", { pointer })
  await page.wait_until(() => document.querySelector("[role=option]") === null)
  assert.equal(await page.run(advice), "The Elder is waiting…")
}

async function go_on_drops_its_warning_at_once_and_pause_calls_it_off(open) {
  const page = await open(ice_77.link, install_recorder)
  async function press_for(words) {
    await page.run(() => document.querySelector(".pause").click())
    await settle(page)
    assert.equal(await page.run(advice), words)
  }

  await page.begin_listen("The Elder")
  await press_for("The Elder is waiting…")
  await page.run(() => void Object.defineProperty(recorder, "state", { value: "suspended" }))
  await page.run(() => (window.refuses_sound = true))
  await press_for("The sound wouldn't start. Try again.")

  // This wake will be refused too, but by then nothing is waiting for it.
  await page.run(() => void (window.waking = new Promise(done => (window.finish_waking = done))))
  await press_for("The Elder is singing…")
  await press_for("The Elder is waiting…")
  await page.run(() => finish_waking())
  await settle(page)
  assert.equal(await page.run(advice), "The Elder is waiting…")
}

await with_browser(async open => {
  for (const pointer of ["finger", "mouse"]) {
    await pause_works_past_a_list_that_was_opened_before_it_was_there(open, pointer)
  }

  await go_on_drops_its_warning_at_once_and_pause_calls_it_off(open)
})
