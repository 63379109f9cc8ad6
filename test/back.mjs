#!/usr/bin/env node
// Back and Forward, in a browser that keeps pages in memory.
import assert from "node:assert/strict"
import { setTimeout as sleep } from "node:timers/promises"
import { runTests } from "./chromium.mjs"

const listed = tab => tab.texts(".turns li")
const score = async tab => (await tab.texts(".tally")).join()
const strength = async tab => (await tab.texts(".strength [aria-pressed=true]")).join()
const storage = tab => tab.run(() => ({ ...sessionStorage }))
const setStorage = (tab, values) => tab.run(it => { Object.assign(sessionStorage, it) }, values)
const helpedWin = "Against the page: 1 won (1 with help), 0 lost"

// Decides a crossing, or else the first free one, and waits for any answer.
async function play(tab, crossing, way = "Over") {
  await tab.press(`Crossing ${crossing ?? (await tab.texts(".peg:enabled"))[0]}`, way)
  await tab.until(() => !!document.querySelector(".peg:enabled, .controls"))
}

async function reopen(tab, board) {
  await tab.leave()
  await tab.open(board)
}

// Presses Back or Forward this many times. A page that's loaded again would test nothing here.
async function travel(tab, distance) {
  let wasKept
  for (let i = 0; i < Math.abs(distance); i++) wasKept = await tab.go(Math.sign(distance))
  assert(wasKept, "the browser didn't keep the page in memory")
}

// Wins by following Hint. If that's pressed in another tab, on a copy of the game, it isn't help.
async function win(tab, adviser = tab) {
  while ((await tab.texts(".peg:enabled")).length > 0) {
    if (adviser != tab) {
      await setStorage(adviser, { game: (await storage(tab)).game })
      await adviser.reload()
    }

    await adviser.press("Hint")
    const [hint] = await adviser.texts(".aids p")
    const [, lock, crossing, way] = hint.match(/(?:lock crossing (\d+) and )?put crossing (\d+) (\w+)/)
    if (lock) await tab.press(`Crossing ${lock}`, "Lock it")
    await play(tab, crossing, way == "over" ? "Over" : "Under")
  }

  await tab.press("Skip")
}

async function reopenedAgainstSharp(openTab) {
  const tab = await openTab()
  await tab.start("313", "Sharp")
  await play(tab, 4)
  await reopen(tab, "313")
  assert.equal((await listed(tab)).length, 2)
  return tab
}

async function finishAndGoBack(openTab, ...presses) {
  const tab = await reopenedAgainstSharp(openTab)
  await win(tab)
  assert.equal(await score(tab), helpedWin)
  await tab.press(...presses)
  await travel(tab, -2)
  assert.equal(await tab.run(() => location.search), "?board=313")
  assert.deepEqual(await listed(tab), [])
  assert.equal(await score(tab), helpedWin)
}

await runTests({
  "a game that has been finished starts afresh": openTab => finishAndGoBack(openTab),

  "so it does after Play again": openTab => finishAndGoBack(openTab, "Play again"),

  async "so it does from Look back, even if nothing has happened since"(openTab) {
    const tab = await openTab()
    await tab.start("313", "A friend")
    for (const way of ["Over", "Over", "Under", "Over", "Under", "Over", "Over"]) await play(tab, null, way)
    await tab.press("Skip", "Look back")
    await tab.leave()
    await travel(tab, -1)
    assert.deepEqual([await tab.run(() => location.search), await listed(tab)], ["?board=313", []])
    assert.deepEqual(await tab.texts(".tied p"), ["3₁ trefoil"])
  },

  async "a hint isn't washed off"(openTab) {
    const tab = await reopenedAgainstSharp(openTab), adviser = await openTab()
    await adviser.open("313")
    await tab.press("Hint")
    await travel(tab, -2)
    assert.equal((await listed(tab)).length, 2)
    await win(tab, adviser)
    assert.equal(await score(tab), helpedWin)
  },

  async "later turns and a switch are kept"(openTab) {
    const tab = await openTab()
    await tab.start("222122", "Gentle")
    await play(tab)
    await reopen(tab, "222122")
    await play(tab)
    await play(tab)
    await tab.press("Sharp")
    const turns = await listed(tab)
    assert.equal(turns.length, 6)
    await travel(tab, -2)
    assert.deepEqual([await listed(tab), await strength(tab)], [turns, "Sharp"])
    await tab.reload()
    assert.deepEqual([await listed(tab), await strength(tab)], [turns, "Sharp"])
  },

  async "a game that hasn't been touched is kept, even after another board's"(openTab) {
    const tab = await openTab(), turns = ["1. Knot put crossing 1 over."]
    await tab.start("313", "A friend")
    await play(tab, 1)
    await tab.leave()
    await travel(tab, -1)
    assert.deepEqual(await listed(tab), turns)
    await tab.open("2122")
    await travel(tab, -1)
    assert.deepEqual([await tab.run(() => location.search), await listed(tab)], ["?board=313", turns])
    await tab.reload()
    assert.deepEqual(await listed(tab), turns)
  },

  async "so are its picked crossing and its hint, even if it couldn't be saved"(openTab) {
    for (const isFull of [false, true]) {
      const tab = await openTab()
      await tab.start("313", "A friend")
      if (isFull) await tab.run(() => { Storage.prototype.setItem = () => { throw Error("full") } })
      await play(tab, 1)
      await tab.press("Hint", "Crossing 2")
      const before = await tab.texts("main")
      await tab.open("2122")
      await travel(tab, -1)
      assert.deepEqual(await tab.texts("main"), before)
    }
  },

  async "a game whose save once failed still catches up"(openTab) {
    const tab = await openTab()
    await tab.start("313", "A friend")
    await tab.run(() => {
      const { setItem } = Storage.prototype
      Storage.prototype.setItem = function (...values) {
        if (window.isFull) throw Error("full")
        setItem.apply(this, values)
      }
      window.isFull = true
    })
    await play(tab, 1)
    await tab.run(() => window.isFull = false)
    await play(tab, 2)
    await reopen(tab, "313")
    for (const crossing of [3, 4, 5, 6, 7]) await play(tab, crossing)
    await travel(tab, -2)
    assert.deepEqual(await listed(tab), [])
  },

  async "a page that's loaded with an old copy of the tab's storage catches up"(openTab) {
    const tab = await openTab()
    await tab.start("313", "A friend")
    await play(tab, 1)
    const old = await storage(tab)
    await reopen(tab, "313")
    for (const [crossings, count] of [[[2], 2], [[3, 4, 5, 6, 7], 0]]) {
      for (const crossing of crossings) await play(tab, crossing)
      await setStorage(tab, old)
      await tab.reload()
      assert.equal((await listed(tab)).length, count)
    }
  },

  // On a busy machine, Chromium is this late about one time in three.
  async "a page that's told late that it was left still catches up"(openTab) {
    const tab = await openTab()
    const beLate = () => {
      addEventListener("pagehide", event => event.isTrusted && event.stopImmediatePropagation())
      addEventListener("pageshow", event => {
        if (!event.persisted) return
        dispatchEvent(new Event("pagehide"))
        setTimeout(() => dispatchEvent(new Event("pageshow")))
      })
    }

    await tab.send("Page.enable")
    await tab.send("Page.addScriptToEvaluateOnNewDocument", { source: `(${beLate})()` })
    await tab.start("313", "A friend")
    await play(tab, 1)
    await reopen(tab, "313")
    await play(tab, 2)
    await travel(tab, -2)
    assert.equal((await listed(tab)).length, 2)
  },

  async "a page that hears of the later turns only after it's back still catches up"(openTab) {
    for (const [crossings, count] of [[[2], 2], [[2, 3, 4, 5, 6, 7], 0]]) {
      const tab = await openTab()
      await tab.start("313", "A friend")
      await play(tab, 1)
      await tab.run(() => addEventListener("pagehide", () => {
        const { getItem } = Storage.prototype, old = { ...localStorage }
        Storage.prototype.getItem = function (key) {
          return this == localStorage ? old[key] ?? null : getItem.call(this, key)
        }
        window.hearLate = () => {
          Storage.prototype.getItem = getItem
          for (const key in { ...localStorage }) {
            dispatchEvent(new StorageEvent("storage", { key, storageArea: localStorage }))
          }
        }
      }))
      await reopen(tab, "313")
      for (const crossing of crossings) await play(tab, crossing)
      await travel(tab, -2)
      await tab.run(() => hearLate())
      assert.equal((await listed(tab)).length, count)
    }
  },

  async "a game that's copied to another tab goes on as two"(openTab) {
    const tab = await openTab(), copy = await openTab()
    await tab.start("313", "A friend")
    await play(tab, 1)
    await reopen(tab, "313")
    await copy.open("313")
    await setStorage(copy, await storage(tab))
    await copy.reload()
    await play(tab, 2)
    await tab.leave()
    await play(copy, 7)
    await copy.leave()
    await tab.go(-3)
    await travel(copy, -1)
    assert.deepEqual((await listed(tab)).slice(1), ["2. Circle put crossing 2 over."])
    assert.deepEqual((await listed(copy)).slice(1), ["2. Circle put crossing 7 over."])
  },

  async "a save that's edited by hand is believed"(openTab) {
    const tab = await openTab()
    await tab.start("313", "A friend")
    await play(tab, 1)
    await tab.run(() => { sessionStorage.game = sessionStorage.game.replace("over", "under") })
    await tab.reload()
    assert.deepEqual(await listed(tab), ["1. Knot put crossing 1 under."])
  },

  async "a turn that the page was thinking about is taken after Back"(openTab) {
    const tab = await openTab()
    await tab.start("313", "Sharp")
    await tab.press("Crossing 4", "Over")
    await tab.leave()
    await travel(tab, -1)
    await tab.until(() => document.querySelectorAll(".turns li").length == 2)
  },

  async "a last turn that the page was thinking about is taken and counted once"(openTab) {
    const tab = await openTab()
    await tab.start("313", "Sharp", "Your opponent")
    await tab.until(() => !!document.querySelector(".peg:enabled"))
    await play(tab)
    await play(tab)

    // However slowly the tab leaves, the page's thinking time runs out just as it comes back.
    await tab.run(() => {
      const soon = setTimeout
      window.setTimeout = (code, ms) => ms > 500 ? addEventListener("pageshow", () => soon(code)) : soon(code, ms)
    })
    await tab.press(`Crossing ${(await tab.texts(".peg:enabled"))[0]}`, "Over")
    await sleep(1000)
    await reopen(tab, "313")
    await tab.press("Skip")
    await travel(tab, -2)
    await sleep(1500)
    assert.equal(await score(tab), "Against the page: 0 won, 1 lost")
    assert((await listed(tab)).length <= 1)
  },
})
