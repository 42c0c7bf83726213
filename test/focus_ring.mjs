#!/usr/bin/env node
// The keyboard's focus ring is plain on every sky and at every tier.
import assert from "node:assert/strict"
import { describe, test } from "node:test"
import { withBrowser } from "./support/chromium.mjs"

// For each sky, a pot and a route that puts someone at each of its tiers.
const skies = {
  morning: [1, "Chotu ↗→"],
  noon: [4, "Dev ↖←, Kavya ↗→, Chotu →↗↗"],
  evening: [8, "Farah ↖←, Tara ←, Farah ←, Kavya ↗→→, Chotu →, Farah ←, Arjun ↖←, Tara ←↖, Kavya ↗, Meera ↗→, Chotu →↗↗↗"],
  night: [10, "Raju ↖, Nisha ←, Raju ←←, Sachin ↗→, Chotu →↗↗→, Kavya →→, Raju ←, Arjun ↖←, Nisha ←, Chotu →, Raju ↖, Sachin →, Kavya ↗→, Nisha ↖↖, Chotu ↖"],
}

// These two are as WCAG defines them.
function luminance(pixel) {
  const [red, green, blue] = pixel.map(part => part / 255).map(it => it <= 0.04045 ? it / 12.92 : ((it + 0.055) / 1.055) ** 2.4)
  return 0.2126 * red + 0.7152 * green + 0.0722 * blue
}

function contrast(...pixels) {
  const [one, other] = pixels.map(pixel => luminance(pixel) + 0.05)
  return Math.max(one / other, other / one)
}

// WCAG asks that the focus change as many pixels as a border 2 px thick has, by 3 to 1 or more.
async function checkRing(browser, label) {
  const button = `.play [aria-label="${label}"]`
  const { x, y, width, height } = await browser.box(button)
  const around = { x: Math.max(0, x - 8), y: Math.max(0, y - 16), width: width + 16, height: height + 32 }
  const before = await browser.pixels(around)
  await browser.run(it => document.querySelector(it).focus({ focusVisible: true }), button)
  const after = await browser.pixels(around)
  await browser.run(() => document.activeElement.blur())
  const changed = after.filter((pixel, i) => contrast(pixel, before[i]) >= 3).length
  const border = 2 * (label.startsWith("Step") ? Math.PI * width : 2 * (width + height))
  assert.ok(changed >= border, `the ring around ${label} changes ${changed} pixels, and needs ${Math.ceil(border)}`)
}

describe("the focus ring", { concurrency: 2 }, () => {
  for (const [sky, [pot, route]] of Object.entries(skies)) {
    test(`stands out from the ${sky} sky`, () => withBrowser(async browser => {
      await browser.open()
      await browser.choosePot(pot)
      await browser.play(route)
      await browser.shows(`.stage.${sky}`)
      assert.equal(await browser.count(".refused"), 0)
      const labels = await browser.run(() => [...document.querySelectorAll(".play [role=button]")].map(it => it.ariaLabel))
      for (const [width, height] of [[1280, 800], [390, 660]]) {
        await browser.resize(width, height)
        for (const label of labels) await checkRing(browser, label)
      }
    }))
  }
})
