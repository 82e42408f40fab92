// A day has to fit every window that README.md promises, whatever its shape. `misfits` is the one
// definition of that, and it's tried on each day in situations.mjs, in each window below.
import { days, reach } from "./situations.mjs"

const smallest = [[320, 568], [800, 380]]
const isPromised = ([width, height]) => smallest.some(least => width >= least[0] && height >= least[1])

// Real screens, one of them smaller than is promised, and then some nearly square windows.
const screens = [
  [320, 568], [320, 661], [360, 640], [360, 700], [390, 844], [667, 375], [768, 1024], [800, 380],
  [932, 441], [932, 501], [1024, 621], [1280, 720],
  [640, 700], [641, 641], [641, 660], [683, 700], [701, 700], [744, 744], [768, 770],
]

// Runs in the page. Gives each width and height at which a media query changes its answer.
function breakpoints() {
  const found = { width: [], height: [] }
  function search(rules) {
    for (const rule of rules) {
      const limits = rule.media?.mediaText.matchAll(/(min|max)-(width|height): ([\d.]+)(px|r?em)/g) ?? []
      for (const [, end, side, number, unit] of limits) {
        const pixels = number * (unit === "px" ? 1 : 16)
        found[side].push(end === "min" ? Math.ceil(pixels) : Math.floor(pixels) + 1)
      }

      search(rule.cssRules ?? [])
    }
  }

  for (const sheet of document.styleSheets) search(sheet.cssRules)
  return found
}

// Each layout has the least room in the smallest window that gets it. That's where a width and a
// height from the style sheets meet, or where either meets the line between upright and sideways.
async function tightestWindows(tab) {
  const found = await tab.run(breakpoints)
  if (found.width.length === 0 || found.height.length === 0) throw new Error("no media query was read")
  const widths = [...smallest.map(size => size[0]), ...found.width]
  const heights = [...smallest.map(size => size[1]), ...found.height]
  return [
    ...widths.flatMap(width => heights.map(height => [width, height])),
    ...widths.map(width => [width, width]),
    ...heights.map(height => [height + 1, height]),
  ].filter(isPromised)
}

// Runs in the page, before the game does. A place or a goose is painted as a circle with a label in
// its middle, and this keeps those of the latest frame in `window.painted`.
function watchCanvas() {
  const pen = CanvasRenderingContext2D.prototype, { ellipse, fillText } = pen
  let circle = {}
  pen.ellipse = function (x, y, radius, ...rest) {
    circle = { x, y, radius }
    ellipse.call(this, x, y, radius, ...rest)
  }

  pen.fillText = function (text, x, y) {
    const time = document.timeline.currentTime, { clientWidth, clientHeight } = this.canvas
    if (window.painted?.time !== time) window.painted = { time, clientWidth, clientHeight, spots: [] }
    if (x === circle.x && Math.abs(y - circle.y) < circle.radius / 2) painted.spots.push(circle)
    fillText.call(this, text, x, y)
  }
}

// Runs in the page. Gives the parts that are missing, run off the screen, spill out of their boxes,
// or cover a place in the V.
async function misfits() {
  const showing = part => [...document.querySelectorAll(part)].filter(it => it.checkVisibility())
  const isInside = (inner, outer, slack) =>
    inner.left >= outer.left - slack && inner.right <= outer.right + slack
      && inner.top >= outer.top - slack && inner.bottom <= outer.bottom + slack

  function fits(element) {
    const box = element.getBoundingClientRect()
    const contents = element.matches("button") ? [...element.children].filter(it => it.checkVisibility()) : []
    return isInside(box, new DOMRect(0, 0, innerWidth, innerHeight), 0)
      && element.scrollWidth <= element.clientWidth
      && contents.every(it => isInside(it.getBoundingClientRect(), box, 0.5))
  }

  async function coversAPlace(element) {
    const [canvas] = showing("canvas")
    while (["clientWidth", "clientHeight"].some(side => window.painted?.[side] !== canvas[side])) {
      await new Promise(requestAnimationFrame)
    }

    if (painted.spots.length < 11) throw new Error("not all of the V's 11 places were seen to be painted")

    // Each gets the room of an empty place, which is larger than a goose's letter.
    const reach = Math.max(...painted.spots.map(spot => spot.radius))
    const sky = canvas.getBoundingClientRect(), box = element.getBoundingClientRect()
    return painted.spots.some(({ x, y }) =>
      sky.x + x + reach > box.left && sky.x + x - reach < box.right
        && sky.y + y + reach > box.top && sky.y + y - reach < box.bottom)
  }

  const isHome = showing(".arrival").length > 0
  const parts = [
    "html", "h1", "h2", "header button", "button", "li", "canvas", "[role=status]",
    ...isHome ? [] : [".forecast li", ".plan", ".reminder", ".word", ".letters", ".goose", ".actions .primary"],
  ]

  const found = parts.filter(part => showing(part).length === 0 || !showing(part).every(fits))
  if (!isHome && await coversAPlace(showing(".reminder")[0])) found.push(".reminder over the V")
  return found
}

// `device` may have a high-contrast `theme`, and `isTouch`.
export async function findMisfits(tab, device) {
  await tab.runBeforeEachPage(watchCanvas)
  await tab.open(device)
  const windows = new Map([...await tightestWindows(tab), ...screens].map(size => [size.join("x"), size]))
  const faults = []
  for (const [name, situation] of Object.entries(days)) {
    await tab.resize(1280, 800)
    await reach(tab, situation, device)
    for (const [size, [width, height]] of windows) {
      await tab.resize(width, height)
      const parts = await tab.run(misfits)
      if (parts.length > 0) faults.push(`${size}, ${name}: ${parts.join(", ")}`)
    }
  }

  return faults
}
