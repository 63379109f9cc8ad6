#!/usr/bin/env node
// Plays and moves through a tab's history at random, beside a plain model. The model has one copy of
// each game, which every page that has shown it shares, so it can never go back to an older one.
// Pass a number to try that many walks.
import assert from "node:assert/strict"
import { runTests } from "./chromium.mjs"

const boards = ["313", "313", "313", "2122"]

// All that the tab shows of a game and the score. Help shows only after a win, so it's read from the save.
function look() {
  const texts = selector => [...document.querySelectorAll(selector)].map(it => it.textContent.trim())
  const [, wins, helped, losses] = texts(".tally").join().match(/(\d+) won(?: \((\d+).*\))?, (\d+) lost/) ?? []
  return {
    game: {
      board: new URLSearchParams(location.search).get("board"),
      turns: texts(".turns li"),
      strength: texts(".strength [aria-pressed=true]").join(),
      isPractice: texts(".practice b").length > 0,
      isHelped: JSON.parse(sessionStorage.game ?? "{}").is_helped ?? false,
      isOver: texts(".controls").length > 0,
    },
    score: { wins: +(wins ?? 0), helped: +(helped ?? 0), losses: +(losses ?? 0) },
  }
}

async function walk(tab, seed, log) {
  const below = count => Math.floor((seed = seed * 48271 % 2147483647) / 7) % count
  const pick = choices => choices[below(choices.length)]

  // `pages` has the game that each place in the history showed, or null for another site.
  const pages = [], score = { wins: 0, helped: 0, losses: 0 }
  let at = -1, latest

  // Expects this game just as it last stood, or else a fresh one on the board.
  async function arrive(board, game) {
    const seen = (await tab.run(look)).game
    if (!game || game.isOver || game.board != board) {
      game = { board, turns: [], strength: seen.strength, isPractice: false, isHelped: false, isOver: false }
    }

    assert.deepEqual(seen, game)
    latest = pages[at] = game
  }

  async function change(...presses) {
    await tab.press(...presses)
    await tab.until(() => !!document.querySelector(".peg:enabled, .controls"))
    Object.assign(latest, (await tab.run(look)).game)
  }

  const steps = {
    async turn() {
      const { isHelped, isPractice } = latest
      await change(`Crossing ${pick(await tab.texts(".peg:enabled"))}`, pick(["Over", "Over", "Under"]))
      if (!latest.isOver) return
      await tab.press("Skip")
      const isWon = (await tab.texts(".caption")).join() == "You win."
      if (!isPractice) score[isWon ? "wins" : "losses"]++
      if (!isPractice && isWon && isHelped) score.helped++
    },
    async finish() { while (!latest.isOver) await steps.turn() },
    hint: () => change("Hint"),
    switch: () => change(latest.strength == "Sharp" ? "Gentle" : "Sharp"),
    async takeBack() { if (!latest.isPractice && latest.turns.length > 0) await change("Take back") },
    practice: () => change("Look back", "Play from here"),
    async sameBoard() {
      await tab.press("Same board")
      await arrive(latest.board)
    },
    async newGame() {
      await tab.press("New game", "7", "Lay out the cord")
      await tab.until(old => location.search != `?board=${old}`, latest.board)
      await arrive((await tab.run(look)).game.board)
    },
    async reload() {
      await tab.reload()
      await arrive(latest.board, latest)
    },
    async open(board = pick(boards)) {
      await tab.leave()
      await tab.open(board)
      pages.splice(at + 1, Infinity, null)
      at += 2
      await arrive(board, latest)
    },
    reopen: () => steps.open(latest.board),
    async travel() {
      const to = pick([...pages.keys()].filter(place => pages[place] && place != at && Math.abs(place - at) <= 4))
      if (to === undefined) return
      const wasKept = await tab.go(to - at)
      log.push(`(${to - at}, ${wasKept ? "kept" : "loaded"})`)
      at = to
      await arrive(pages[at].board, wasKept ? pages[at] : latest)
    },
  }

  await steps.open("313")
  for (let count = 0; count < 30; count++) {
    const moves = ["reopen", "reopen", "open", "travel", "travel", "travel", "travel", "reload", "newGame"]
    const plays = ["turn", "turn", "turn", "finish", "hint", "switch", "takeBack"]
    const step = pick([...moves, ...latest.isOver ? ["practice", "practice", "practice", "sameBoard"] : plays])
    log.push(step)
    await steps[step]()
    assert.deepEqual((await tab.run(look)).score, score)
  }

  assert(log.join().includes("kept"), "the browser kept no page in memory")
}

const seeds = Array.from({ length: +(process.argv[2] ?? 3) }, (_, i) => i + 1)
await runTests(Object.fromEntries(seeds.map(seed => [`walk ${seed}`, async openTab => {
  const log = []
  try {
    await walk(await openTab(), seed * 7919, log)
  } finally {
    console.log(log.join(" "))
  }
}])))
