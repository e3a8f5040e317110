#!/usr/bin/env node
// Plays two crossings with the same moves, and compares the page's whole markup after each. So until
// the reveal, no text, class, style, label or order can depend on the songs or the route.
import assert from "node:assert/strict"
import { with_browser } from "./helpers/browser.mjs"
import { ice_13, lagoon_13 } from "./helpers/puzzles.mjs"
import { install_recorder } from "./helpers/recorder.mjs"

// Each pair has the same whales, and none is at the same stop in both. The guess is the first's route.
const pairs = [
  { sea: "lagoon", seeds: [13, 69], guess: lagoon_13.route },
  { sea: "ice", seeds: [13, 18], guess: ice_13.route },
]

// The right sketches for the first of each pair: the Elder's phrases, and each singer's own change.
const sketches = {
  lagoon: {
    original: [["falling cry", "1 click"], ["high trill", "2 clicks"], ["low growl", "2 clicks"]],
    changes: [["2, clicks", "1 click"], ["2, twice"], ["3, moan", "rising whoop"]],
  },
  ice: {
    original: [
      ["level hum", "1 click"],
      ["arching wail", "1 click"],
      ["rising whoop", "1 click"],
      ["falling cry", "2 clicks"],
    ],
    changes: [
      ["3, moan", "low growl"],
      ["1, moan", "high trill"],
      ["4, clicks", "1 click"],
      ["2, clicks", "no clicks"],
      ["1, twice"],
      ["2, twice"],
    ],
  },
}

const markup = () => document.documentElement.outerHTML
const parts_set = () => document.querySelectorAll(".part.set").length
const route_check = () => document.querySelector(".route-check").textContent
const verdict = () => document.querySelector("#verdict").textContent

async function play(page, guess, { original, changes }) {
  const seen = [["the start", await page.run(markup)]]
  for (const name of ["The Elder", ...guess]) {
    await page.begin_listen(name)
    seen.push([`${name}'s song`, await page.run(markup)])
    await page.run(() => document.querySelector(".pause").click())
    await page.wait_until(() => document.querySelector(".pause").textContent === "Go on")
    seen.push([`${name}'s pause`, await page.run(markup)])
    await page.hush()
    seen.push([`the end of ${name}'s song`, await page.run(markup)])
  }

  for (const [index, name] of guess.entries()) {
    await page.place(name, index + 1)
    seen.push([`placing ${name}`, await page.run(markup)])
  }

  async function sketch(part, choice) {
    const before = await page.run(parts_set)
    await (choice ? page.pick(part, choice) : page.click(part))
    await page.wait_until(count => document.querySelectorAll(".part.set").length === count, before + 1)
    seen.push([`setting ${part}`, await page.run(markup)])
  }

  for (const [index, [moan, clicks]] of original.entries()) {
    await sketch(`The Elder's phrase ${index + 1}, moan`, moan)
    await sketch(`The Elder's phrase ${index + 1}, clicks`, clicks)
  }

  for (const [index, name] of guess.entries()) {
    for (const [part, choice] of changes.slice(0, index + 1)) await sketch(`${name}'s phrase ${part}`, choice)
  }

  assert.equal(await page.run(route_check), "Your sketches fit this route.")
  await page.click("How to play")
  await page.wait_until(() => document.querySelector(".guide") !== null)
  seen.push(["the guide", await page.run(markup)])

  await page.reveal()
  return { seen, verdict: await page.run(verdict) }
}

await with_browser(async open => {
  for (const { sea, seeds, guess } of pairs) {
    // Without the recorder, Chromium would refuse to play for a click that no person made.
    const open_crossing = seed => open(`/?sea=${sea}&song=${seed}`, install_recorder)
    const right = await play(await open_crossing(seeds[0]), guess, sketches[sea])
    const wrong = await play(await open_crossing(seeds[1]), guess, sketches[sea])
    assert.equal(right.verdict, "You followed the song all the way")
    assert.equal(wrong.verdict, "The song went another way")
    for (const [index, [moment, html]] of right.seen.entries()) {
      const [tags, others] = [html, wrong.seen[index][1]].map(it => it.split("<"))
      for (const [at, tag] of tags.entries()) {
        assert.equal(others[at], tag, `At ${moment} in the ${sea}:\n<${tag}\n<${others[at]}`)
      }
      assert.equal(others.length, tags.length)
    }
  }
})
