#!/usr/bin/env node
// The page says what to do when the browser refuses it the clipboard, or the coach's worker.
import assert from "node:assert/strict"
import { test } from "node:test"
import { withBrowser } from "./support/chromium.mjs"

test("a link that can't be copied is left in its field", () => withBrowser(async browser => {
  const link = "#pot=1.UDA.noon.2.1.rym0.r9r6r6r3"
  await browser.runAtEachLoad(() => {
    navigator.clipboard.writeText = navigator.clipboard.write = () => Promise.reject(new DOMException("", "NotAllowedError"))
    document.execCommand = () => false
  })

  await browser.open(link)
  await browser.clickInList("[aria-label='Share P0']")
  await browser.click(".share .primary")
  await browser.shows(".share [role=status]", "Select the link and copy it by hand.")
  assert.equal(await browser.run(() => document.querySelector(".share input").value), `${browser.origin}/${link}`)
}))

test("a coach whose worker can't start can be asked again", () => withBrowser(async browser => {
  await browser.runAtEachLoad(() => {
    window.canStart = false
    window.Worker = class extends Worker {
      constructor(address, options) { super(window.canStart ? address : "/pot.svg", options) }
    }
  })

  await browser.open()
  await browser.play("Chotu ←")
  await browser.click(".hint")
  await browser.shows(".controls [role=status]", "The coach couldn't be reached. Ask again in a moment.")
  assert.deepEqual(await browser.texts(".moves"), ["1"])
  await browser.run(() => { window.canStart = true })
  await browser.click(".hint")
  await browser.shows(".controls [role=status]", "Move Chotu right. The coach can finish in 5 moves.")
}))
