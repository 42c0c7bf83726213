#!/usr/bin/env node
// A title that's padded with white space takes none of the browser's limited storage.
import assert from "node:assert/strict"
import { test } from "node:test"
import { withBrowser } from "./support/chromium.mjs"

const padded = count => `Hi${"\v".repeat(count)}`
const storedSize = browser => browser.run(() => Object.values(localStorage).join("").length)

test("a padded link adds and shares the trimmed title, and a win is still saved", () => withBrowser(async browser => {
  await browser.open()
  await browser.makePot({ Title: "Mine" })
  await browser.open(`#pot=1.${Buffer.from(padded(900_000)).toString("base64url")}.noon.2.1.rym0.r9r6r6r3`)
  await browser.shows(".brief h2", "Hi")
  await browser.shows(".par", "4")
  assert.equal(await browser.count("[role=alert]"), 0)
  await browser.clickInList("[aria-label='Share Hi']")
  await browser.shows(".share input")
  const link = await browser.run(() => document.querySelector(".share input").value.slice(0, 100))
  assert.equal(link, `${browser.origin}/#pot=1.SGk.noon.2.1.rym0.r9r6r6r3`)
  await browser.click(".share footer button")
  await browser.click(".own-pot .choice")
  await browser.shows(".brief h2", "Mine")
  await browser.play("Chotu ↗→→↘")
  await browser.reload()
  await browser.openList()
  await browser.shows(".own-pot small", "2 tiers, par 4, best 4")
  assert.equal(await browser.count(".own-pot .earned"), 3)
}))

// The first all but fills the storage, and the second leaves room for a copy of itself.
for (const count of [873_680, 100_000]) {
  test(`a pot that was saved with ${count} of padding opens, and gives the room back`, () => withBrowser(async browser => {
    const places = ["raju", "yusuf", "meera", "empty"]
    const pot = { title: padded(count), places, route: "r9r6r6r3", steps: "r9", best: 6, stars: 2 }
    const progress = level_id => ({ level_id, routes: {}, fewest_moves: {} })
    const save = { progress: progress("2 1 raju yusuf meera empty"), revision: 1, taken_in: progress(""), has_notice: false }
    await browser.storeShelf([pot])
    await browser.store("save", JSON.stringify(save))
    await browser.open()
    await browser.shows(".brief h2", "Hi")
    await browser.shows(".moves", "1")
    assert.equal(await browser.count("[role=alert]"), 0)
    assert.ok(await storedSize(browser) < 2000)
    await browser.choosePot(2)
    await browser.play("Tara ↖, Lata →, Tara ↙, Chotu ↖, Lata →, Tara →, Chotu →↘")
    await browser.reload()
    assert.equal(await browser.count(".current .earned"), 3)
    await browser.openList()
    await browser.shows(".own-pot strong", "Hi")
    await browser.shows(".own-pot small", "2 tiers, par 4, best 6")
    assert.equal(await browser.count(".own-pot .earned"), 2)
  }))
}
