#!/usr/bin/env node
// Moves and stars that are five seconds old outlast a killed browser.
import assert from "node:assert/strict"
import { describe, test } from "node:test"
import { afterFirstWrite, killAndRestart, withBrowser } from "./support/chromium.mjs"

// What the page says about the game, and about every pot's best.
const progressShown = browser => browser.readList(".current, .moves, tbody tr, .choice small")

// Another tab keeps each of the site's databases busy for that many milliseconds.
async function holdUpDatabases(browser, time) {
  const tab = await browser.newTab("pot.svg")
  await tab.until(() => location.pathname === "/pot.svg")
  await tab.run(async time => {
    const end = Date.now() + time
    for (const { name } of await indexedDB.databases()) {
      const database = await new Promise(resolve => { indexedDB.open(name).onsuccess = it => resolve(it.target.result) })
      const [first] = database.objectStoreNames
      const store = database.transaction(first, "readwrite").objectStore(first)
      const keepBusy = () => { if (Date.now() < end) store.count().onsuccess = keepBusy }
      keepBusy()
    }
  }, time)
}

const earlierSave = JSON.stringify({
  level_id: "wrong-way-round",
  routes: { "wrong-way-round": [{ person: "tara", direction: "up_left" }] },
  fewest_moves: { "first-steps": 6 },
})

// Every way in which a player can change what's saved.
const changes = {
  "a move": browser => browser.play("Lata →"),
  "Undo": browser => browser.click(".controls button:nth-child(1)"),
  "Restart": browser => browser.click(".controls button:nth-child(2)"),
  "a change of pot": browser => browser.choosePot(3),
  "a better best": async browser => {
    await browser.choosePot(1)
    await browser.play("Chotu ↗→→↘")
  },
}

describe("a killed browser", { concurrency: 4 }, () => {
  test("keeps a win", () => withBrowser(async browser => {
    await browser.open()
    await browser.play("Chotu ↗→")
    await afterFirstWrite()
    await browser.play("Chotu →↘")
    await killAndRestart(browser)
    await browser.open()
    await browser.shows(".victory h2", "All down in 4 moves!")
    assert.equal(await browser.count(".current .earned"), 3)
    await browser.openList()
    await browser.shows(".choice small", "2 tiers, par 4, best 4")
  }))

  test("says that it's still looking if its database is slow, and then finds the win", () => withBrowser(async browser => {
    await browser.open()
    await browser.play("Chotu ↗")
    await afterFirstWrite()
    await browser.play("Chotu →→↘")
    await killAndRestart(browser)
    await holdUpDatabases(browser, 10_000)
    await browser.open()
    await browser.shows("[role=alert]", "Still looking for your newest save. A move now may replace it.")
    await browser.shows(".moves", "4")
    await browser.until(() => !document.querySelector("[role=alert]"))
    assert.equal(await browser.count(".current .earned"), 3)
  }))

  for (const [name, change] of Object.entries(changes)) {
    test(`keeps ${name}, and doesn't go back to an earlier version's save`, () => withBrowser(async browser => {
      await browser.run(text => localStorage.setItem("progress", text), earlierSave)
      await browser.open()
      const before = await progressShown(browser)
      await afterFirstWrite()
      await change(browser)
      const after = await progressShown(browser)
      assert.notDeepEqual(after, before)
      await killAndRestart(browser)
      await browser.open()
      assert.deepEqual(await progressShown(browser), after)
    }))
  }

  test("keeps the stars and moves of a player who plays on the instant that it opens", () => withBrowser(async browser => {
    await browser.open()
    await browser.play("Chotu ↗→")
    await afterFirstWrite()
    await browser.play("Chotu →↘")
    await browser.choosePot(2)
    await browser.play("Tara ↖")
    await killAndRestart(browser)
    await browser.runAtEachLoad(() => new MutationObserver((_, observer) => {
      const lata = document.querySelector(".climber[aria-label=Lata]")
      if (!lata) return
      observer.disconnect()
      lata.dispatchEvent(new MouseEvent("click", { bubbles: true }))
      lata.dispatchEvent(new KeyboardEvent("keydown", { key: "d", bubbles: true }))
    }).observe(document, { subtree: true, childList: true }))

    await browser.open()
    await browser.shows(".current button", "Pot 2 of 10")
    await browser.shows(".moves", "2")
    await browser.openList()
    await browser.shows(".choice small", "2 tiers, par 4, best 4")
  }))
})
