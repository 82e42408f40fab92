#!/usr/bin/env node
// The game has to be readable in a high-contrast theme, light or dark.
import { lookAt } from "./support/sight.mjs"
import { checkInChromium } from "./support/tab.mjs"

async function spellAndFlyWaspWin(tab, theme) {
  await tab.open({ theme })
  await tab.press("wasp win")
  let sight = await lookAt(tab)
  const faults = [
    ...await sight.unreadable(".word", ["WASP", "WIN"]),
    ...await sight.unreadable(".today .card", ["Thermals", "lead −5"]),
    ...await sight.unreadable("#goose-87", ["W", "10", "→5"]),
    ...await sight.alike(".today .card", "li:not(.today) .card"),
    ...await sight.alike("#word-east", "#word-west"),
    ...await sight.alike(geese("WASPIN"), geese("YOT")),
  ]

  await tab.click("Flocks")
  faults.push(...await (await lookAt(tab)).unreadable("#course-waypoints", ["WAYPOINTS"]))
  for (const target of ["Close", "Word book", "Open the book"]) await tab.click(target)
  faults.push(...await (await lookAt(tab)).unreadable("[role=tab][aria-selected=true]", ["W"]))

  for (const target of ["Close", "Fly"]) await tab.click(target)
  sight = await lookAt(tab)
  return [
    ...faults,
    ...await sight.unreadable(".progress li:first-child", ["W"]),
    ...await sight.unseen(".progress li"),
    ...await sight.alike(".progress li:nth-child(2)", ".progress li:nth-child(n + 3)"),
  ]
}

function geese(letters) { return [...letters].map(letter => `#goose-${letter.charCodeAt(0)}`).join() }

await checkInChromium(async tab => {
  const faults = []
  for (const theme of ["light", "dark"]) {
    await tab.open({ theme })
    await tab.resize(1280, 800, 2)
    faults.push(...(await spellAndFlyWaspWin(tab, theme)).map(fault => `${theme}, WASP WIN: ${fault}`))
  }

  return faults
})
