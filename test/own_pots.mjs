#!/usr/bin/env node
// The player's own pots outlast a killed browser, and the page still works with the most of them.
import assert from "node:assert/strict"
import { describe, test } from "node:test"
import { afterFirstWrite, killAndRestart, withBrowser } from "./support/chromium.mjs"

const linkA = "#pot=1.T3VyIExhbmU.morning.2.1.rym0.r9m6m4r6r6r3"
const linkB = "#pot=1.T3VyIExhbmU.morning.2.1.rym0.r9r6r6r3"
const ourLane = {
  "Title": "Our Lane", "Places": "4", "Tiers": "2", "Base": "1",
  "Place 1": "raju", "Place 2": "yusuf", "Place 3": "meera", "Place 4": "empty",
}

// The page wrote this before it had a maker.
const saveWithNoPots = `{"progress":{"level_id":"wrong-way-round","routes":{"first-steps":[{"person":"chotu","direction":"up_right"},{"person":"chotu","direction":"right"},{"person":"chotu","direction":"right"},{"person":"chotu","direction":"down_right"}],"wrong-way-round":[{"person":"tara","direction":"up_left"}]},"fewest_moves":{"first-steps":4}},"revision":6,"taken_in":{"level_id":"","routes":{},"fewest_moves":{}},"has_notice":false}`

const potsShown = browser => browser.readList(".brief h2, .moves, .par, .own-pot")

// The ways to change a draft, other than by playing it.
const changes = {
  "an edit": async browser => {
    await browser.clickInList("[aria-label='Edit Our Lane']")
    await browser.hang({ "Title": "Edited", "Place 4": "cow" })
  },
  "a deletion": async browser => {
    await browser.deletePot("Our Lane")
    await browser.shows(".current button", "Pot 1 of 10")
    await browser.closeList()
  },
  "links that were put in the address bar": async browser => {
    for (const [link, par] of [[linkA, "6"], [linkB, "4"]]) {
      await browser.open(link)
      await browser.shows(".par", par)
    }
  },
}

describe("a killed browser", { concurrency: 4 }, () => {
  test("keeps a new pot's par, beside a save from before the maker", () => withBrowser(async browser => {
    await browser.store("save", saveWithNoPots)
    await browser.open()
    await afterFirstWrite()
    await browser.makePot(ourLane)
    await browser.play("Raju ↗→→↘")
    await killAndRestart(browser)
    await browser.open()
    await browser.shows(".brief h2", "Our Lane")
    await browser.openList()
    await browser.shows(".own-pot small", "2 tiers, par 4, best 4")
    assert.equal(await browser.count(".own-pot .earned"), 3)
    await browser.shows(".total", "3 of 30 stars")
    await browser.click(".choices .choice:nth-child(2)")
    await browser.shows(".brief h2", "Wrong Way Round")
    await browser.shows(".moves", "1")
    assert.equal(await browser.count("[role=alert]"), 0)
  }))

  for (const [name, change] of Object.entries(changes)) {
    test(`keeps ${name}`, () => withBrowser(async browser => {
      await browser.open()
      await browser.makePot(ourLane)
      await browser.play("Raju ↗")
      const before = await potsShown(browser)
      await afterFirstWrite()
      await change(browser)
      const after = await potsShown(browser)
      assert.notDeepEqual(after, before)
      await killAndRestart(browser)
      await browser.open()
      assert.deepEqual(await potsShown(browser), after)
    }))
  }
})

test("the 50th pot comes by the longest link, among 49 with the longest pars", () => withBrowser(async browser => {
  const route = `${"c9c1".repeat(248)}c9c6c4c1`
  const lasts = ["farah", "sachin", "kavya", "dev", "nisha", "raju", "tara", "omkar"]
  const pots = lasts.flatMap(one => lasts.filter(other => other !== one).map(other => {
    const places = ["chotu", "bhima", "ganpat", "lata", "yusuf", "meera", "arjun", one, other, "cow"]
    return { title: "W".repeat(30), places, route, steps: route, best: 500, stars: 3 }
  }))

  await browser.storeShelf(pots.slice(0, 49))
  const title = Buffer.from("🎉".repeat(30)).toString("base64url")
  await browser.open(`#pot=1.${title}.night.2.1.cbglymafsk.${route}`)
  await browser.shows(".current button", "Your pot 50")
  await browser.shows(".par", "500")
  await browser.click(".unit")
  await browser.shows(".ground-total", "On the ground: 1386 lb. The team weighs 1386 lb.")
  await browser.play("Chotu ↗→←↙")
  await browser.shows(".par", "4")
  await browser.openList()
  await browser.shows(".own-pot small", "2 tiers, par 500, best 500")
  assert.equal(await browser.count(".own-pot"), 50)
}))
