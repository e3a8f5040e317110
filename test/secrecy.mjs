#!/usr/bin/env node
// Plays two crossings with the same moves, and compares the page's whole markup after each. So until
// the reveal, no text, class, style, label or order can depend on the songs or the route.
import assert from "node:assert/strict"
import { with_browser } from "./helpers/browser.mjs"
import { install_recorder } from "./helpers/recorder.mjs"

// Each pair has the same whales, and none is at the same stop in both. The guess is the first's route.
const pairs = [
  { sea: "lagoon", seeds: [13, 69], guess: ["Ember", "Alba", "Coral"] },
  { sea: "ice", seeds: [13, 18], guess: ["Brine", "Drift", "Fathom", "Alba", "Ember", "Coral"] },
]

const markup = () => document.documentElement.outerHTML
const verdict = () => document.querySelector("#verdict")?.textContent

async function play(page, guess) {
  const seen = [["the start", await page.run(markup)]]
  for (const name of ["The Elder", ...guess]) {
    await page.begin_listen(name)
    seen.push([`${name}'s song`, await page.run(markup)])
    await page.hush()
    seen.push([`the end of ${name}'s song`, await page.run(markup)])
  }

  for (const [index, name] of guess.entries()) {
    await page.click(`Put ${name} at stop ${index + 1}`)
    await page.wait_until(count => document.querySelectorAll(".token").length === count, index + 2)
    seen.push([`placing ${name}`, await page.run(markup)])
  }

  await page.click("How to play")
  await page.wait_until(() => document.querySelector(".guide") !== null)
  seen.push(["the guide", await page.run(markup)])

  await page.run(() => document.querySelector(".prompt .primary").click())
  await page.wait_until(verdict)
  return { seen, verdict: await page.run(verdict) }
}

await with_browser(async open => {
  for (const { sea, seeds, guess } of pairs) {
    // Without the recorder, Chromium would refuse to play for a click that no person made.
    const open_crossing = seed => open(`/?sea=${sea}&song=${seed}`, install_recorder)
    const right = await play(await open_crossing(seeds[0]), guess)
    const wrong = await play(await open_crossing(seeds[1]), guess)
    assert.equal(right.verdict, "You followed the song all the way")
    assert.equal(wrong.verdict, "The song went another way")
    for (const [index, [moment, html]] of right.seen.entries()) {
      const [tags, others] = [html, wrong.seen[index][1]].map(it => it.split("<"))
      for (const [at, tag] of tags.entries()) {
        assert.equal(others[at], tag, `At ${moment} in the ${sea}:\n<${tag}\n<${others[at]}`)
      }
      assert.equal(others.length, tags.length)
    }
  }
})
