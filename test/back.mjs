#!/usr/bin/env node
// Back and Forward return her to the flight that she flew on with, and not to the one on the page
// that she left.
import { deepEqual } from "node:assert/strict"
import { in_chromium } from "./chromium.mjs"

const instruments = () => ({
  clock: document.querySelector(".clock").textContent,
  height: document.querySelector(".height").textContent,
  wanted: document.querySelector(".rail input").value,
  is_paused: document.querySelector("[aria-label=Pause]").ariaPressed,
})

await in_chromium(async tab => {
  await tab.visit("/?night=42")
  await tab.click("Cast off")
  await tab.visit("/?night=42&winds=steady")
  await tab.click("Pause")
  await tab.run(() => {
    const slider = document.querySelector(".rail input")
    slider.value = 545
    slider.dispatchEvent(new Event("input", { bubbles: true }))
  })

  await tab.click("Hurry")
  await tab.until(() => document.querySelector(".clock").textContent >= "21:13")
  await tab.click("Pause")
  const { clock } = await tab.run(instruments)
  for (const step of [tab.back, tab.forward, tab.reload]) {
    await step()
    const left = { clock, height: "545 m", wanted: "545", is_paused: "true" }
    deepEqual(await tab.run(instruments), left)
  }
})
