// A day has to fit every window that README.md promises, whatever its shape.
import { days, reach } from "./situations.mjs"

const smallest = [[320, 568], [800, 380]]
const isPromised = ([width, height]) => smallest.some(least => width >= least[0] && height >= least[1])

// Runs in the page. Gives each width and height at which a media query changes its answer.
function breakpoints() {
  const found = { width: [], height: [] }
  function search(rules) {
    for (const rule of rules) {
      const limits = rule.media?.mediaText.matchAll(/(min|max)-(width|height): ([\d.]+)(px|r?em)/g) ?? []
      for (const [, end, side, number, unit] of limits) {
        const pixels = number * (unit === "px" ? 1 : 16)
        found[side].push(end === "min" ? Math.ceil(pixels) : Math.floor(pixels) + 1)
      }

      search(rule.cssRules ?? [])
    }
  }

  for (const sheet of document.styleSheets) search(sheet.cssRules)
  return found
}

// Each layout has the least room in the smallest window that gets it. That's where a width and a
// height from the style sheets meet, or where either meets the line between upright and sideways.
async function tightestWindows(tab) {
  const found = await tab.run(breakpoints)
  if (found.width.length === 0 || found.height.length === 0) throw new Error("no media query was read")
  const widths = [...smallest.map(size => size[0]), ...found.width]
  const heights = [...smallest.map(size => size[1]), ...found.height]
  const sizes = [
    ...widths.flatMap(width => heights.map(height => [width, height])),
    ...widths.map(width => [width, width]),
    ...heights.map(height => [height + 1, height]),
  ]

  return [...new Map(sizes.filter(isPromised).map(size => [`${size}`, size])).values()]
}

// Runs in the page. Gives the parts that run off the screen, or spill out of their boxes.
function misfits() {
  const isInside = (inner, outer) =>
    inner.left >= outer.left - 0.5 && inner.right <= outer.right + 0.5
      && inner.top >= outer.top - 0.5 && inner.bottom <= outer.bottom + 0.5

  function fits(element) {
    const box = element.getBoundingClientRect()
    const contents = element.matches("button") ? [...element.children].filter(it => it.checkVisibility()) : []
    return isInside(box, new DOMRect(0, 0, innerWidth, innerHeight))
      && element.scrollWidth <= element.clientWidth
      && contents.every(it => isInside(it.getBoundingClientRect(), box))
  }

  const parts = ["html", "h1", "h2", "button", "li", "canvas", ".remark", ".letters", ".plan", ".reminder"]
  return parts.filter(part => ![...document.querySelectorAll(part)].every(fits))
}

export async function findMisfits(tab, theme) {
  await tab.open({ theme })
  const sizes = await tightestWindows(tab)
  const faults = []
  for (const isTouch of [false, true]) {
    for (const [name, situation] of Object.entries(days)) {
      await tab.resize(1280, 800)
      await reach(tab, situation, { theme, isTouch })
      for (const [width, height] of sizes) {
        await tab.resize(width, height)
        const parts = await tab.run(misfits)
        if (parts.length > 0) faults.push(`${width}x${height}, by ${isTouch ? "touch" : "mouse"}, ${name}: ${parts.join(" ")}`)
      }
    }
  }

  return faults
}
