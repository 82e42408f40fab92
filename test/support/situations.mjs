// Between them, these show every kind of text and state that the game has, and need the most room.
// A new day here is tried for its fit and in high contrast, and a new dialog in high contrast.
import { readFileSync } from "node:fs"

const finished = JSON.parse(readFileSync("site/src/rules/released/logbook.json"))
const longestRoute = { ...finished, course: "dragonfly" }

// On the first route of WAYPOINTS, there's a crosswind after three of these, and all eight ground
// the flock.
const wastefulDays = readFileSync("site/src/rules/wasteful_days.txt", "utf8").trim().split("\n")

function after(days) {
  const words = wastefulDays.slice(0, days).map(day => day.split(" "))
  return { trips: { waypoints: { days: words.map(([west, east]) => ({ west, east })) } } }
}

const [left, right] = ["ArrowLeft", "ArrowRight"]
const everyVerdict = [..."wasp win", right, ..."wasp win", right, ..."wasp win", right, ..."on oats"]
const back = "Go back a day"

// Each has a save, what's then clicked, and what's then pressed.
export const days = {
  "the first day": {},
  "two short words": { keys: "wasp win" },
  "a long word and a short one": { keys: "points paw" },
  "every goose in the V": { keys: "pointy paws" },
  "an unchecked plan": { keys: everyVerdict },
  "a plan that wears a goose out": { keys: [...everyVerdict, left] },
  "a good plan": { keys: [...everyVerdict, left, left] },
  "the longest remark": { keys: [right, right, right, ..."paint"] },
  "every goose in the V in a crosswind": { save: after(3), keys: "pointy paws" },
  "a long word and a dead end in a crosswind": { save: after(3), keys: "pointy pws" },
  "the widest word": { save: { course: "snowflake" }, keys: "awoken" },
  "a grounded flock": { save: after(8), keys: "on" },
  "an unchecked plan for a grounded flock": { save: after(8), keys: [right, ..."wasp win"] },
  "the end of the longest route": { save: longestRoute, clicks: [back] },
  "a landing in pencil": { save: longestRoute, clicks: [back, back], keys: [right] },
  "home": { save: longestRoute },
}

export const dialogs = {
  "Flocks": { save: finished, clicks: ["Flocks"] },
  "the question before Start over": { save: after(3), clicks: ["Flocks", "Start over"] },
  "the question before the wrong turn": { save: after(8), clicks: ["Find the wrong turn"] },
  "the empty log": { clicks: ["Flight log"] },
  "the log at home": { save: finished, clicks: ["Flight log"] },
  "the old gander's words": { save: finished, clicks: ["Flight log", "Show his words"] },
  "the notebook": { save: after(8), clicks: ["Notebook"] },
  "the notebook at home": { save: finished, clicks: ["Notebook"] },
  "the closed word book": { clicks: ["Word book"] },
  "the word book": { clicks: ["Word book", "Open the book"] },
  "How to play": { clicks: ["How to play", "Keys"] },
}

export async function reach(tab, { save, clicks = [], keys = [] }, device) {
  await tab.open({ save, ...device })
  for (const target of clicks) await tab.click(target)
  await tab.press(keys)
}
