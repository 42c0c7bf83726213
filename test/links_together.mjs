#!/usr/bin/env node
// Links that open at the same moment, in tabs that haven't yet heard of each other's saves.
import assert from "node:assert/strict"
import { test } from "node:test"
import { withBrowser } from "./support/chromium.mjs"

// The pots P0 to P4.
const links = [
  "#pot=1.UDA.noon.2.1.rym0.r9r6r6r3",
  "#pot=1.UDE.noon.2.1.rgm0.r9r6r6r3",
  "#pot=1.UDI.noon.2.1.rbm0.r9r6r6r3",
  "#pot=1.UDM.noon.2.1.rlm0.r9r6r6r3",
  "#pot=1.UDQ.noon.2.1.ryl0.r9r6r6r3",
]

const noRoom = "That link's pot wasn't added. You have 50 pots, which is the most. Delete one to make room."

async function openTogether(browser, links) {
  const tabs = await Promise.all(links.map(link => browser.newTab(link)))
  for (const tab of tabs) {
    await tab.until(() => document.querySelector(".climber") && (!location.hash || !!document.querySelector("[role=alert]")))
  }

  return tabs
}

const titles = async (tab, count) => (await tab.readList(".own-pot strong", count)).sort()

test("five links are all kept, in each of ten tries", async () => {
  for (let tries = 0; tries < 10; tries++) {
    await withBrowser(async browser => {
      const [tab] = await openTogether(browser, links)
      assert.deepEqual(await titles(tab, 5), ["P0", "P1", "P2", "P3", "P4"])
      await tab.reload()
      assert.deepEqual(await titles(tab, 5), ["P0", "P1", "P2", "P3", "P4"])
    })
  }
})

test("one of the five stays deleted when each of their tabs is reloaded", () => withBrowser(async browser => {
  const tabs = await openTogether(browser, links)
  await tabs[0].deletePot("P1")
  for (const tab of tabs) {
    await tab.reload()
    assert.deepEqual(await titles(tab, 4), ["P0", "P2", "P3", "P4"])
  }
}))

test("with 49 pots, one of two links is kept, and the other's tab says why it wasn't", () => withBrowser(async browser => {
  const lasts = ["farah", "sachin", "kavya", "dev", "nisha", "tara", "omkar"]
  await browser.storeShelf(lasts.flatMap(last => Array.from({ length: 7 }, (_, gap) => {
    return { title: "Saved", places: ["raju", "yusuf", "meera", ...Array(gap).fill("empty"), last] }
  })))

  const tabs = await openTogether(browser, links.slice(0, 2))
  await browser.open()
  const [kept, ...others] = await titles(browser, 50)
  assert.deepEqual(others, Array(49).fill("Saved"))
  const [winner, loser] = { P0: tabs, P1: tabs.toReversed() }[kept]
  await loser.shows("[role=alert]", noRoom)
  assert.deepEqual(await winner.texts("[role=alert]"), [])
}))

test("a win that's made just as a link's tab saves is kept, and so is the link", () => withBrowser(async browser => {
  await browser.open()
  await browser.play("Chotu ↗→→")

  // The link's tab is slow over its first save, and hears nothing meanwhile.
  const other = await browser.newTab("pot.svg")
  await other.runAtEachLoad(() => {
    const setItem = Storage.prototype.setItem
    Storage.prototype.setItem = function (...values) {
      Storage.prototype.setItem = setItem
      localStorage.setItem("saving", "")
      for (const end = Date.now() + 1500; Date.now() < end;);
      this.setItem(...values)
    }
  })

  const opened = other.open(links[0])
  await browser.until(() => localStorage.getItem("saving") !== null)
  await browser.press("c")
  await browser.shows(".victory h2", "All down in 4 moves!")
  await opened
  await browser.shows(".brief h2", "P0")
  await browser.reload()
  assert.deepEqual(await titles(browser, 1), ["P0"])
  await browser.openList()
  assert.equal(await browser.count(".choices .choice:nth-child(1) .earned"), 3)
}))
