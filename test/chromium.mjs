// Drives the built site in Chromium, for what a page test can't do: keep a page in memory for Back,
// or force colors. The scripts beside this one import it.
import { spawn, spawnSync } from "node:child_process"
import { once } from "node:events"
import fs from "node:fs"
import http from "node:http"
import os from "node:os"
import path from "node:path"
import { setTimeout as sleep } from "node:timers/promises"

const types = { ".html": "text/html", ".js": "text/javascript", ".css": "text/css" }

function serve(request, response) {
  const name = new URL(request.url, "http://localhost").pathname
  if (name == "/elsewhere") return response.end("Another site")
  const file = path.join(process.env.SITE, name == "/" ? "index.html" : name)
  if (!fs.existsSync(file)) return response.writeHead(404).end()
  response.writeHead(200, { "content-type": types[path.extname(file)] ?? "image/svg+xml" })
  response.end(fs.readFileSync(file))
}

function findChromium() {
  const names = [process.env.CHROME_PATH, "chromium", "chromium-browser", "google-chrome"]
  return names.find(name => name && spawnSync(name, ["--version"]).status === 0)
}

// Returns a function that sends one command of the DevTools protocol, and waits for its answer.
function connect(chromium) {
  const waiting = new Map()
  let count = 0, unread = ""
  chromium.stdio[4].setEncoding("utf8").on("data", text => {
    const messages = (unread + text).split("\0")
    unread = messages.pop()
    for (const message of messages.map(JSON.parse)) waiting.get(message.id)?.(message)
  })

  return (method, params, sessionId) => new Promise((resolve, reject) => {
    waiting.set(++count, ({ result, error }) => error ? reject(Error(error.message)) : resolve(result))
    chromium.stdio[3].write(JSON.stringify({ id: count, method, params, sessionId }) + "\0")
  })
}

class Tab {
  constructor(send, port) { Object.assign(this, { send, port }) }

  // Calls a function in the page.
  async run(code, ...values) {
    const expression = `(${code})(...${JSON.stringify(values)})`
    const answer = await this.send("Runtime.evaluate", { expression, returnByValue: true, awaitPromise: true })
    if (answer.exceptionDetails) throw Error(answer.exceptionDetails.exception.description)
    return answer.result.value
  }

  // While the tab is between pages, a question gets no answer, so it's asked again.
  async until(code, ...values) {
    for (const end = Date.now() + 30_000; Date.now() < end; await sleep(10)) {
      if (await this.run(code, ...values).catch(() => false)) return
    }

    throw Error(`It never came true that ${code}, for ${values}`)
  }

  async #move(command, params) {
    await this.run(() => {
      window.hasLeft = true
      addEventListener("pageshow", () => setTimeout(() => window.hasLeft = false))
    })
    await this.send(command, params)
    await this.until(() => !window.hasLeft && document.readyState == "complete"
      && (location.pathname == "/elsewhere" || !!document.querySelector(".cord")))
  }

  open(board) { return this.#move("Page.navigate", { url: `http://localhost:${this.port}/?board=${board}` }) }

  // To a browser, this name for the same server is another site.
  leave() { return this.#move("Page.navigate", { url: `http://elsewhere.localhost:${this.port}/elsewhere` }) }

  reload() { return this.#move("Page.reload") }

  // Goes this far through the history in one move. Returns whether that page had been kept in memory.
  async go(distance) {
    const { currentIndex, entries } = await this.send("Page.getNavigationHistory")
    await this.#move("Page.navigateToHistoryEntry", { entryId: entries[currentIndex + distance].id })
    return this.run(() => "hasLeft" in window)
  }

  texts(selector) {
    return this.run(it => [...document.querySelectorAll(it)].map(found => found.textContent.trim()), selector)
  }

  // Presses each of these buttons in turn, once it's there and enabled.
  async press(...labels) {
    for (const label of labels) {
      await this.until(label => {
        const button = [...(document.querySelector("dialog") ?? document).querySelectorAll("button:enabled")]
          .find(it => (it.ariaLabel ?? it.textContent.trim()) == label)
        button?.click()
        return !!button
      }, label)
    }
  }

  // Opens a board, after pressing these buttons in the New game form.
  async start(board, ...choices) {
    await this.open(board)
    await this.press("New game", ...choices, "Lay out the cord")
    await this.open(board)
  }
}

// Each test is given a function that opens a tab, in a browser that has nothing saved.
export async function runTests(tests) {
  const program = findChromium()
  if (!program) return fs.writeFileSync(process.env.SKIP_FILE, "Chromium wasn't found.")

  const server = http.createServer(serve).listen(0, "localhost")
  await once(server, "listening")
  const profile = fs.mkdtempSync(path.join(os.tmpdir(), "knot-"))
  const flags = ["--headless", "--remote-debugging-pipe", `--user-data-dir=${profile}`]

  // Root can't have Chromium's sandbox.
  if (process.getuid?.() === 0) flags.push("--no-sandbox")
  const chromium = spawn(program, flags, { stdio: ["ignore", "ignore", "ignore", "pipe", "pipe"] })
  const send = connect(chromium)

  for (const [title, test] of Object.entries(tests)) {
    const browser = await send("Target.createBrowserContext")
    async function openTab() {
      const { targetId } = await send("Target.createTarget", { url: "about:blank", newWindow: true, ...browser })
      const { sessionId } = await send("Target.attachToTarget", { targetId, flatten: true })
      return new Tab((method, params) => send(method, params, sessionId), server.address().port)
    }

    try {
      await test(openTab)
      console.log(`passed: ${title}`)
    } catch (error) {
      console.log(`FAILED: ${title}\n${error.stack}`)
      process.exitCode = 1
    }

    await send("Target.disposeBrowserContext", browser)
  }

  send("Browser.close")
  await once(chromium, "exit")
  server.close()
  fs.rmSync(profile, { recursive: true, force: true, maxRetries: 5 })
}
