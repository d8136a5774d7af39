#!/usr/bin/env node
// However she left a page, and whatever she has flown since, going back to it gives just what
// opening its address gives, and changes nothing that's kept.
import { equal } from "node:assert/strict"
import { in_chromium } from "./chromium.mjs"

const kept = () => localStorage.getItem("flight")

const screen = () => [
  location.search,
  document.querySelector("main").textContent,
  document.querySelector(".rail input")?.value,
  ...[...document.querySelectorAll("[aria-pressed]")].map(button => button.ariaPressed),
].join("\n")

await in_chromium(async tab => {
  async function click(...labels) {
    for (const label of labels) await tab.click(label)
  }

  async function land(...labels) {
    await click(...labels, "Land")
    await tab.until(() => !!document.querySelector(".entries"))
  }

  async function fly_on() {
    const before = await tab.run(kept)
    await click("Pause", "Hurry", "Rise")
    await tab.until(before => localStorage.getItem("flight") != before, before)
    await click("Pause")
  }

  // Each is how she leaves a page, and what she does on the next one, on the same night or another.
  const cases = [
    [() => {}, "same", () => click("Cast off", "Pause")],
    [() => click("Cast off", "Sound"), "same", fly_on],
    [() => click("Cast off", "Pause"), "same", fly_on],
    [() => click("Cast off", "How to fly"), "same", () => land("Pause")],
    [() => click("Cast off"), "another", () => {}],
    [() => click("Ride the trial flight"), "another", () => click("Cast off", "Pause")],
    [() => land("Cast off"), "same", () => click("Fly this night again", "Cast off", "Pause")],
  ]

  for (const [i, [leave, where, go_on]] of cases.entries()) {
    const address = `/?night=${i + 1}`
    await tab.visit(address)
    await leave()
    await tab.visit(where == "same" ? `${address}&winds=steady` : "/?night=99&winds=turning")
    await go_on()

    // The frame after a pause may still chart a wind.
    await tab.run(() => requestAnimationFrame(() => requestAnimationFrame(() => window.is_still = true)))
    await tab.until(() => window.is_still)
    const flown = await tab.run(kept)

    await tab.back()
    const behind = await tab.run(screen)
    await tab.forward()
    const ahead = await tab.run(screen)
    await tab.reload()
    equal(ahead, await tab.run(screen), `Forward differs from opening, in case ${i + 1}`)
    await tab.visit(address)
    equal(behind, await tab.run(screen), `Back differs from opening, in case ${i + 1}`)
    equal(await tab.run(kept), flown, `What's kept has changed, in case ${i + 1}`)
  }
})
