#!/usr/bin/env node
// Back and Forward, in a browser that keeps pages in memory.
import assert from "node:assert/strict"
import { setTimeout as sleep } from "node:timers/promises"
import { runTests } from "./chromium.mjs"

const listed = tab => tab.texts(".turns li")
const score = async tab => (await tab.texts(".tally")).join()
const strength = async tab => (await tab.texts(".strength [aria-pressed=true]")).join()
const helpedWin = "Against the page: 1 won (1 with help), 0 lost"

// Decides a crossing, or else the first free one, and waits for any answer.
async function play(tab, crossing, way = "Over") {
  await tab.press(`Crossing ${crossing ?? (await tab.texts(".peg:enabled"))[0]}`, way)
  await tab.until(() => !!document.querySelector(".peg:enabled, .controls"))
}

async function reopen(tab, board) {
  await tab.leave()
  await tab.open(board)
}

// Presses Back or Forward this many times. A page that's loaded again would test nothing here.
async function travel(tab, distance) {
  let wasKept
  for (let i = 0; i < Math.abs(distance); i++) wasKept = await tab.go(Math.sign(distance))
  assert(wasKept, "the browser didn't keep the page in memory")
}

// Wins by following Hint. If that's pressed in another tab, on a copy of the game, it isn't help.
async function win(tab, adviser = tab) {
  while ((await tab.texts(".peg:enabled")).length > 0) {
    if (adviser != tab) {
      await adviser.run(game => { sessionStorage.game = game }, await tab.run(() => sessionStorage.game))
      await adviser.reload()
    }

    await adviser.press("Hint")
    const [hint] = await adviser.texts(".aids p")
    const [, lock, crossing, way] = hint.match(/(?:lock crossing (\d+) and )?put crossing (\d+) (\w+)/)
    if (lock) await tab.press(`Crossing ${lock}`, "Lock it")
    await play(tab, crossing, way == "over" ? "Over" : "Under")
  }

  await tab.press("Skip")
}

async function reopenedAgainstSharp(openTab) {
  const tab = await openTab()
  await tab.start("313", "Sharp")
  await play(tab, 4)
  await reopen(tab, "313")
  assert.equal((await listed(tab)).length, 2)
  return tab
}

async function finishAndGoBack(openTab, ...presses) {
  const tab = await reopenedAgainstSharp(openTab)
  await win(tab)
  assert.equal(await score(tab), helpedWin)
  await tab.press(...presses)
  await travel(tab, -2)
  assert.equal(await tab.run(() => location.search), "?board=313")
  assert.deepEqual(await listed(tab), [])
  assert.equal(await score(tab), helpedWin)
}

await runTests({
  "a game that has been finished starts afresh": openTab => finishAndGoBack(openTab),

  "so it does after Play again": openTab => finishAndGoBack(openTab, "Play again"),

  async "a hint isn't washed off"(openTab) {
    const tab = await reopenedAgainstSharp(openTab), adviser = await openTab()
    await adviser.open("313")
    await tab.press("Hint")
    await travel(tab, -2)
    assert.equal((await listed(tab)).length, 2)
    await win(tab, adviser)
    assert.equal(await score(tab), helpedWin)
  },

  async "later turns and a switch are kept"(openTab) {
    const tab = await openTab()
    await tab.start("222122", "Gentle")
    await play(tab)
    await reopen(tab, "222122")
    await play(tab)
    await play(tab)
    await tab.press("Sharp")
    const turns = await listed(tab)
    assert.equal(turns.length, 6)
    await travel(tab, -2)
    assert.deepEqual([await listed(tab), await strength(tab)], [turns, "Sharp"])
    await tab.reload()
    assert.deepEqual([await listed(tab), await strength(tab)], [turns, "Sharp"])
  },

  async "a game that hasn't been touched is kept, even after another board's"(openTab) {
    const tab = await openTab(), turns = ["1. Knot put crossing 1 over."]
    await tab.start("313", "A friend")
    await play(tab, 1)
    await tab.leave()
    await travel(tab, -1)
    assert.deepEqual(await listed(tab), turns)
    await tab.open("2122")
    await travel(tab, -1)
    assert.deepEqual([await tab.run(() => location.search), await listed(tab)], ["?board=313", turns])
    await tab.reload()
    assert.deepEqual(await listed(tab), turns)
  },

  async "so are its picked crossing and its hint, even if it couldn't be saved"(openTab) {
    for (const isFull of [false, true]) {
      const tab = await openTab()
      await tab.start("313", "A friend")
      if (isFull) await tab.run(() => { Storage.prototype.setItem = () => { throw Error("full") } })
      await play(tab, 1)
      await tab.press("Hint", "Crossing 2")
      const before = await tab.texts("main")
      await tab.open("2122")
      await travel(tab, -1)
      assert.deepEqual(await tab.texts("main"), before)
    }
  },

  async "a last turn that the page was thinking about is taken and counted once"(openTab) {
    const tab = await openTab()
    await tab.start("313", "Sharp", "Your opponent")
    await tab.until(() => !!document.querySelector(".peg:enabled"))
    await play(tab)
    await play(tab)
    await tab.press(`Crossing ${(await tab.texts(".peg:enabled"))[0]}`, "Over")
    await reopen(tab, "313")
    await tab.press("Skip")
    await travel(tab, -2)
    await sleep(1500)
    assert.equal(await score(tab), "Against the page: 0 won, 1 lost")
    assert((await listed(tab)).length <= 1)
  },
})
