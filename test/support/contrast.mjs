// The game has to be readable in a high-contrast theme, light or dark.
import { lookAt } from "./sight.mjs"
import { days, dialogs, reach } from "./situations.mjs"

async function spellAndFlyWaspWin(tab, theme) {
  await tab.open({ theme })
  await tab.press("wasp win")
  let sight = await lookAt(tab)
  const faults = [
    ...await sight.unreadable(".word", ["WASP", "WIN"]),
    ...await sight.unreadable(".today .card", ["Thermals", "lead −5"]),
    ...await sight.unreadable("#goose-87", ["W", "10", "→5"]),
    ...await sight.alike(".today .card", "li:not(.today) .card"),
    ...await sight.alike("#word-east", "#word-west"),
    ...await sight.alike(geese("WASPIN"), geese("YOT")),
  ]

  await tab.click("Flocks")
  faults.push(...await (await lookAt(tab)).unreadable("#course-waypoints", ["WAYPOINTS"]))
  for (const target of ["Close", "Word book", "Open the book"]) await tab.click(target)
  faults.push(...await (await lookAt(tab)).unreadable("[role=tab][aria-selected=true]", ["W"]))

  for (const target of ["Close", "Fly"]) await tab.click(target)
  sight = await lookAt(tab)
  return [
    ...faults,
    ...await sight.unreadable(".progress li:first-child", ["W"]),
    ...await sight.unseen(".progress li"),
    ...await sight.alike(".progress li:nth-child(2)", ".progress li:nth-child(n + 3)"),
  ]
}

function geese(letters) { return [...letters].map(letter => `#goose-${letter.charCodeAt(0)}`).join() }

const topDialog = "dialog:not(:has(~ dialog))"

// All the text can be read, all the days can be seen, and whatever is chosen stands out from what isn't.
async function judge(tab, within) {
  const has = selector => tab.run(it => document.querySelector(it) !== null, `${within} ${selector}`)
  const sight = await lookAt(tab)
  const faults = await sight.unreadable(within)
  for (const state of ["aria-pressed", "aria-current", "aria-selected"]) {
    if (!await has(`[${state}=true]`)) continue
    faults.push(...await sight.alike(`${within} [${state}=true]`, `${within} [${state}=false]`))
  }

  if (await has(".progress li")) faults.push(...await sight.unseen(".progress li"))
  return faults
}

// The mouse changes a control's colors.
async function hoverOverEach(tab, situation, theme, controls) {
  await reach(tab, situation, { theme })
  const faults = []
  for (const control of controls) {
    await tab.hover(control)
    faults.push(...await (await lookAt(tab)).unreadable(control))
  }

  return faults
}

// `theme` is "light" or "dark".
export async function findUnreadable(tab, theme) {
  const faults = []
  const note = (name, found) => faults.push(...found.map(fault => `${name}: ${fault}`))
  await tab.open({ theme })

  // No dialog scrolls in a window this tall.
  await tab.resize(1000, 1500, 1.5)
  note("WASP WIN", await spellAndFlyWaspWin(tab, theme))
  for (const [name, situation] of Object.entries({ ...days, ...dialogs })) {
    await reach(tab, situation, { theme })
    note(name, await judge(tab, name in dialogs ? topDialog : "#game"))
  }

  const dayControls = ["#word-west", "#word-east", geese("W"), geese("Y"), ".today .card", ".help", ".primary"]
  note("hovering", await hoverOverEach(tab, { keys: "wasp win" }, theme, dayControls))
  note("hovering", await hoverOverEach(tab, dialogs.Flocks, theme, ["#course-waypoints", "#course-snowflake"]))
  return faults
}
