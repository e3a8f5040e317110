#!/usr/bin/env node
// A part that's set has to look different from one that follows the Elder's, and not by color alone.
// The page tests see its class, but can't see what the styles make of that.
import assert from "node:assert/strict"
import { with_browser } from "./helpers/browser.mjs"
import { lagoon_13 } from "./helpers/puzzles.mjs"

function look(label) {
  const part = document.querySelector(`[aria-label="${label}"]`)
  const { borderTopStyle, fontStyle } = getComputedStyle(part)
  return `${part.textContent}: ${borderTopStyle}, ${fontStyle}`
}

await with_browser(async open => {
  const page = await open(lagoon_13.link, () => {})
  await page.pick("The Elder's phrase 1, moan", "level hum")
  await page.pick("Alba's phrase 1, moan", "level hum")
  assert.equal(await page.run(look, "Alba's phrase 1, moan"), "level hum: solid, normal")
  assert.equal(await page.run(look, "Coral's phrase 1, moan"), "level hum: dashed, italic")
})
