#!/usr/bin/env node
// The page with forced colors, as in Windows' high contrast.
import assert from "node:assert/strict"
import { runTests } from "./chromium.mjs"

function forceColors(tab, isForced) {
  const features = [{ name: "forced-colors", value: isForced ? "active" : "none" }]
  return tab.send("Emulation.setEmulatedMedia", { features })
}

// The pieces of text in an element that can be seen, once its colors have finished changing.
function painted(tab, selector) {
  return tab.run(selector => {
    document.getAnimations().forEach(animation => animation.finish())
    const texts = document.createTreeWalker(document.querySelector(selector), NodeFilter.SHOW_TEXT), found = []
    while (texts.nextNode()) {
      const { data, parentElement } = texts.currentNode
      const isClear = /^rgba\(.*, 0\)$/.test(getComputedStyle(parentElement).color)
      if (data.trim() && !isClear && parentElement.checkVisibility({ opacityProperty: true })) found.push(data)
    }

    return found
  }, selector)
}

await runTests({
  async "a decided crossing shows no number, and a screen reader still gets it"(openTab) {
    const tab = await openTab()
    await forceColors(tab, true)
    await tab.start("313", "A friend")
    await tab.press("Crossing 1", "Over")
    assert.deepEqual(await painted(tab, ".pegs"), ["2", "3", "4", "5", "6", "7"])
    const { nodes } = await tab.send("Accessibility.getFullAXTree")
    assert(nodes.some(node => !node.ignored && node.name?.value == "Crossing 1, over"))
  },

  async "through a game, its look back and practice, forced colors show just the same text"(openTab) {
    const tab = await openTab()
    await tab.start("2122", "A friend")
    const turns = [2, 1, 3, 4, 5, 6, 7].flatMap(crossing => [`Crossing ${crossing}`, crossing % 3 ? "Over" : "Under"])
    const presses = ["Hint", "Crossing 7", "Lock it", ...turns, "Skip", "Look back", "Play from here", "New game"]
    for (const press of presses) {
      await tab.press(press)

      // The film's caption changes by itself.
      if ((await tab.texts(".controls .ghost:enabled")).length > 0) continue
      await forceColors(tab, false)
      const ordinary = await painted(tab, "body")
      await forceColors(tab, true)
      assert.deepEqual(await painted(tab, "body"), ordinary, `the text differs after ${press}`)
      if (press == "Look back") assert.equal((await painted(tab, ".crossings")).filter(Number).length, 7)
    }
  },
})
