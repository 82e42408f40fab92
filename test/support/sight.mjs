// What can be made out in a picture of the page. It goes by pixels, since forced colors change what
// a style sheet means.

// WCAG's least contrasts.
const forText = 4.5
const forShapes = 3

// Runs in the page. For each match it gives the contrast of each text in it, and of its box against
// each box of `others` and against the page.
async function measure(picture, selector, others) {
  const bitmap = await createImageBitmap(new Blob([Uint8Array.from(atob(picture), it => it.charCodeAt(0))]))
  const pen = new OffscreenCanvas(bitmap.width, bitmap.height).getContext("2d", { willReadFrequently: true })
  pen.drawImage(bitmap, 0, 0)

  const linear = byte => byte <= 10 ? byte / 3294.6 : ((byte / 255 + 0.055) / 1.055) ** 2.4
  const lightOf = color =>
    0.2126 * linear(color & 255) + 0.7152 * linear(color >> 8 & 255) + 0.0722 * linear(color >> 16 & 255) + 0.05
  const contrast = (a, b) => Math.max(a / b, b / a)

  // How light each color in a box is, with the commonest first.
  function lightsIn({ x, y, width, height }) {
    const pixels = pen.getImageData(...[x, y, width, height].map(it => it * devicePixelRatio))
    const counts = new Map()
    for (const color of new Uint32Array(pixels.data.buffer)) counts.set(color, (counts.get(color) ?? 0) + 1)
    return [...counts].sort((a, b) => b[1] - a[1]).map(([color]) => lightOf(color))
  }

  const strongest = (lights, ground) => Math.max(...lights.map(light => contrast(light, ground)))

  function textsIn(element) {
    const texts = [], walker = document.createTreeWalker(element, NodeFilter.SHOW_TEXT)
    while (walker.nextNode()) {
      const node = walker.currentNode, range = new Range()
      if (!/[\p{L}\d]/u.test(node.data) || node.parentElement.closest(".sr-only")) continue
      if (!node.parentElement.checkVisibility()) continue
      range.selectNode(node)
      for (const { x, y, width, height } of range.getClientRects()) {
        if (width < 1) continue

        // The middle of the line leaves out any border, or other line, that it touches.
        const lights = lightsIn({ x, y: y + height / 4, width, height: height / 2 })
        texts.push({ text: node.data.trim(), contrast: strongest(lights, lights[0]) })
      }
    }

    return texts
  }

  const groundOf = element => lightsIn(element.getBoundingClientRect())[0]
  const page = groundOf(document.querySelector("h1"))
  return [...document.querySelectorAll(selector)].map(element => ({
    name: element.innerText.replace(/\s+/g, " ") || selector,
    texts: textsIn(element),
    againstPage: strongest(lightsIn(element.getBoundingClientRect()), page),
    againstOthers: [...document.querySelectorAll(others)].map(it => contrast(groundOf(element), groundOf(it))),
  }))
}

// Each of these returns a list of faults.
export async function lookAt(tab) {
  const picture = await tab.screenshot()
  async function find(selector, others = ":not(*)") {
    const matches = await tab.run(measure, picture, selector, others)
    if (matches.length === 0) throw new Error(`nothing matches ${selector}`)
    return matches
  }

  return {
    // Any of the `expected` texts that isn't there is a fault too.
    async unreadable(selector, expected = []) {
      const texts = (await find(selector)).flatMap(match => match.texts)
      return [
        ...expected.filter(text => !texts.some(it => it.text === text)).map(text => `"${text}" is missing`),
        ...texts.filter(it => it.contrast < forText).map(it => `"${it.text}" has a contrast of ${it.contrast.toFixed(1)}`),
      ]
    },

    async unseen(selector) {
      return (await find(selector)).filter(it => it.againstPage < forShapes).map(it => `${it.name} can't be seen`)
    },

    async alike(selector, others) {
      return (await find(selector, others))
        .filter(match => match.againstOthers.some(contrast => contrast < forShapes))
        .map(match => `${match.name} looks like ${others}`)
    },
  }
}
