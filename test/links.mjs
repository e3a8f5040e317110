#!/usr/bin/env node
// Copies a link from the built page at several addresses, and opens just that text in a fresh browser.
// A page test can't choose its site or its folder.
import assert from "node:assert/strict"
import { with_browser } from "./helpers/browser.mjs"
import { transcribe } from "./helpers/listener.mjs"
import { lagoon_13 } from "./helpers/puzzles.mjs"
import { finish_recording, install_recorder, play_until } from "./helpers/recorder.mjs"

// These two run in the page, before the site's code.
function record_copies() {
  navigator.clipboard.writeText = async text => (window.copied = text)
}

function refuse_copies() {
  navigator.clipboard.writeText = () => Promise.reject(new DOMException("No", "NotAllowedError"))
  document.execCommand = () => false
}

const texts = (page, selector) =>
  page.run(selector => [...document.querySelectorAll(selector)].map(it => it.textContent), selector)

// Gives the message that the page then shows.
async function challenge_a_friend(page) {
  await page.place_and_reveal(lagoon_13.route)

  // The address may have gained a query or a fragment since the page opened.
  await page.run(() => history.replaceState(history.state, "", "?from=mail&sea=ice#verdict"))
  await page.run(() => document.querySelector(".next button").click())
  await page.wait_until(() => document.querySelector(".toast") !== null)
  return page.run(() => document.querySelector(".toast").innerText.split("\n")[0])
}

async function expect_a_fresh_song_13(open, link) {
  const friend = await open(link, install_recorder)
  assert.deepEqual(await texts(friend, ".singer h2"), ["The Elder", "Alba", "Coral", "Ember"])
  assert.deepEqual(await texts(friend, ".token .name"), ["The Elder"])
  await friend.begin_listen("The Elder")
  await play_until(friend, 8)
  assert.equal(transcribe(await finish_recording(friend)), "fall . trill . . growl . .")
}

const places = [
  "https://whales.example/games/song/",
  "https://whales.example:8443/",
  "https://whales.example/my%20games/",
  "https://whales.example/games/song/index.html", // Some hosts serve nothing at the folder itself.
]

await with_browser(async open => {
  for (const place of places) {
    const link = place + lagoon_13.link.slice(1)
    const page = await open(`${link}#top`, record_copies)
    assert.match(await challenge_a_friend(page), /^Link copied\./)
    assert.equal(await page.run(() => copied), link)
    await expect_a_fresh_song_13(open, link)

    const refused = await challenge_a_friend(await open(`${link}#top`, refuse_copies))
    assert.equal(refused, `This browser wouldn't copy the link, which is ${link}`)
  }
})
