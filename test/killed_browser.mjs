#!/usr/bin/env node
// Moves and stars that are five seconds old outlast a killed browser.
import assert from "node:assert/strict"
import { test } from "node:test"
import { setTimeout as sleep } from "node:timers/promises"
import { withBrowser } from "./support/chromium.mjs"

// Chromium writes a site's first texts to disk after five seconds, and then about once a minute.
// So what's done after this pause is what a kill can take.
const afterFirstWrite = () => sleep(6000)

async function killAndRestart(browser) {
  await sleep(5000)
  await browser.kill()
  await browser.start()
}

test("a win outlasts a kill", () => withBrowser(async browser => {
  await browser.open()
  await browser.play("Chotu ↗→")
  await afterFirstWrite()
  await browser.play("Chotu →↘")
  await killAndRestart(browser)
  await browser.open()
  await browser.shows(".victory h2", "All down in 4 moves!")
  assert.equal(await browser.count(".current .earned"), 3)
  await browser.click(".current button")
  await browser.shows(".choice small", "2 tiers, par 4, best 4")
}))
