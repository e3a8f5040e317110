#!/usr/bin/env node
// A phone counts quick taps that are near each other as one double or triple press, and a page may drop
// the later ones if the first has changed what's there. None on Pause may be dropped, whatever came
// before it. A page test can't say how its presses are counted.
import assert from "node:assert/strict"
import { with_browser } from "./helpers/browser.mjs"
import { ice_77 } from "./helpers/puzzles.mjs"
import { install_recorder } from "./helpers/recorder.mjs"

const part = `[aria-label="The Elder's phrase 4, moan"]`

const label = page => page.run(() => document.querySelector(".pause").textContent)
const is_list_open = page => page.run(() => document.querySelector("[role=option]") !== null)

// Each of these is pressed while the list is open, except the part, which opens it.
const first_presses = [part, "[role=option]:last-child", ".prompt p", ".pause + button", ".pause"]

await with_browser(async open => {
  // The recorder's clock stands still, so the song can't end meanwhile.
  const page = await open(ice_77.link, install_recorder)
  await page.resize_to_a_phone()
  await page.begin_listen("The Elder")
  await page.wait_until(() => scrollY > 0)
  for (const first of first_presses) {
    if (first !== part) await page.press(part)
    await page.press(first)
    assert.equal(await is_list_open(page), first === part)
    for (const count of [2, 3, 4]) {
      const before = await label(page)
      await page.press(".pause", { count })
      assert.notEqual(await label(page), before, `press ${count} was lost, after one on ${first}`)
      assert.equal(await is_list_open(page), false)
    }
  }

  assert.equal(await page.run(() => document.querySelector(".sketch .set")), null)
})
