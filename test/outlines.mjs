#!/usr/bin/env node
// Whoever a refused step would harm is outlined in red, and nobody else is.
import assert from "node:assert/strict"
import { test } from "node:test"
import { withBrowser } from "./support/chromium.mjs"

const colors = { red: [240, 20, 40], yellow: [255, 233, 92], white: [255, 255, 255] }

const climber = name => `.climber[aria-label=${name}]`

// The colors that are painted around a climber, beyond what's there with no outline. Everyone else
// is made see-through meanwhile, since a neighbor's outline would be in the picture too.
async function outlineOf(browser, name) {
  const restyle = (selector, property, value) => browser.run(
    (selector, property, value) => document.querySelectorAll(selector).forEach(it => it.style[property] = value),
    selector, property, value,
  )

  const { x, y, width, height } = await browser.box(climber(name))
  const around = { x: x - 10, y: y - 10, width: width + 20, height: height + 20 }
  await restyle(`.climber:not(${climber(name)})`, "opacity", "0")
  const drawn = await browser.pixels(around)
  await restyle(".figure", "filter", "none")
  const bare = await browser.pixels(around)
  await restyle(".figure", "filter", "")
  await restyle(".climber", "opacity", "")

  const count = (pixels, color) => pixels.filter(pixel => pixel.every((part, i) => Math.abs(part - color[i]) < 8)).length
  return Object.keys(colors).filter(key => count(drawn, colors[key]) - count(bare, colors[key]) > height).join()
}

async function outlines(browser) {
  const found = {}
  for (const name of await browser.run(() => [...document.querySelectorAll(".climber")].map(it => it.ariaLabel))) {
    found[name] = await outlineOf(browser, name)
  }

  return found
}

test("red wins over being picked, and over the pointer", () => withBrowser(async browser => {
  await browser.open()
  await browser.play("Chotu ↗")
  await browser.pointAt(climber("Lata"))
  assert.deepEqual(await outlines(browser), { Chotu: "yellow", Ganpat: "", Lata: "white" })
  await browser.press("a")
  await browser.shows(".refused")
  await browser.shows(".moves", "1")
  assert.deepEqual(await outlines(browser), { Chotu: "red", Ganpat: "", Lata: "white" })
  await browser.pointAt(climber("Chotu"))
  assert.deepEqual(await outlines(browser), { Chotu: "red", Ganpat: "", Lata: "" })
}))

test("the unseated and the overloaded are red, and the one who moves isn't", () => withBrowser(async browser => {
  await browser.open()
  await browser.choosePot(2)
  await browser.play("Bhima ↗, Lata ↗")
  const expected = { Bhima: "red", Lata: "yellow", Tara: "red", Chotu: "" }
  assert.deepEqual(await outlines(browser), expected)
  await browser.pointAt(climber("Bhima"))
  assert.deepEqual(await outlines(browser), expected)
}))
