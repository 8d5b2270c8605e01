// Serves the built site to Chromium, for what a page test can't do. The scripts beside this file
// import it.
import assert from "node:assert/strict"
import { spawn } from "node:child_process"
import { once } from "node:events"
import fs from "node:fs"
import http from "node:http"
import os from "node:os"
import path from "node:path"
import { setTimeout as sleep } from "node:timers/promises"

const types = { ".html": "text/html", ".js": "text/javascript", ".svg": "image/svg+xml" }

// `search.download` says what becomes of each request for the search's script, and
// `search.requests` counts them.
async function serve(search) {
  const server = http.createServer(async (request, response) => {
    const name = request.url === "/" ? "/index.html" : request.url
    if (name === "/elsewhere") return response.end("Another page")
    if (request.headers["sec-fetch-dest"] === "worker") {
      search.requests = (search.requests ?? 0) + 1
      if (search.download === "hangs") return
      if (search.download === "hangs halfway") {
        return response.writeHead(200, { "content-type": types[".js"] }).write("//")
      }

      if (search.download === "fails") return response.writeHead(503).end()
      if (search.download === "takes seven seconds") await sleep(7000)
    }

    fs.readFile(path.join(process.env.SITE, name), (error, body) => {
      if (error) return response.writeHead(404).end()
      response.writeHead(200, { "content-type": types[path.extname(name)] }).end(body)
    })
  })
  await once(server.listen(0, "127.0.0.1"), "listening")
  return server
}

// Chromium takes DevTools commands on one pipe and answers on another. It ends when they close.
function launch() {
  const profile = fs.mkdtempSync(path.join(os.tmpdir(), "breakfast-"))
  const flags = [
    "--headless",
    "--remote-debugging-pipe",
    "--disable-background-networking",
    "--force-prefers-reduced-motion",
  ]
  if (process.env.STET_NO_BROWSER_SANDBOX === "1") flags.push("--no-sandbox")
  const chromium = spawn(
    process.env.CHROME ?? process.env.CHROME_PATH ?? "chromium",
    [...flags, `--user-data-dir=${profile}`],
    { stdio: ["ignore", "ignore", "ignore", "pipe", "pipe"] },
  )

  const waiting = []
  let unread = ""
  chromium.stdio[4].setEncoding("utf8").on("data", text => {
    const messages = (unread + text).split("\0")
    unread = messages.pop()
    for (const message of messages.map(it => JSON.parse(it))) waiting[message.id]?.(message)
  })

  const send = (method, params, sessionId) =>
    new Promise((resolve, reject) => {
      const id = waiting.length
      waiting.push(({ result, error }) => (error ? reject(Error(error.message)) : resolve(result)))
      chromium.stdio[3].write(JSON.stringify({ id, method, params, sessionId }) + "\0")
    })

  async function close() {
    send("Browser.close")
    await once(chromium, "exit")
    fs.rmSync(profile, { recursive: true, force: true, maxRetries: 10 })
  }

  return { send, close }
}

// Repeats a check until it stops throwing, and gives up after so many seconds.
export async function soon(check, seconds = 20) {
  const deadline = performance.now() + seconds * 1000
  for (;;) {
    try {
      return await check()
    } catch (error) {
      if (performance.now() > deadline) throw error
      await sleep(25)
    }
  }
}

// Opens the page in a browser of its own, which closes when the test ends.
export async function openPage(test, search = { download: "arrives" }) {
  const server = await serve(search)
  const { send, close } = launch()
  test.after(async () => {
    await close()
    server.close().closeAllConnections()
  })

  const { targetId } = await send("Target.createTarget", { url: "about:blank" })
  const { sessionId } = await send("Target.attachToTarget", { targetId, flatten: true })

  async function evaluate(expression) {
    const answer = await send("Runtime.evaluate", { expression, returnByValue: true }, sessionId)
    if (answer.exceptionDetails) throw Error(`this failed in the page: ${expression}`)
    return answer.result.value
  }

  const all = selector => `[...document.querySelectorAll(${JSON.stringify(selector)})]`
  const page = {
    evaluate,
    texts: selector => evaluate(`${all(selector)}.map(it => it.textContent)`),
    shows: (selector, texts, seconds) =>
      soon(async () => assert.deepEqual(await page.texts(selector), texts), seconds),

    async visit(address) {
      const url = `http://127.0.0.1:${server.address().port}${address}`
      await send("Page.navigate", { url }, sessionId)
      await soon(async () => assert.ok(await evaluate("document.body.innerText")))
    },

    // Presses each button once it's there, by its label or a tile's title.
    async click(...labels) {
      const labelOf = `(it.ariaLabel ?? (it.querySelector("strong") ?? it).textContent)`
      for (const label of labels) {
        const button = `${all("button:enabled")}.find(it => ${labelOf} === "${label}")`
        await soon(() => evaluate(`${button}.click()`))
      }
    },
  }

  await page.visit("/")
  return page
}

export const solution = ["Shuffle left", "Reach for the pancakes", "Eat the pancakes"]
export const loafToDrop = ["Shuffle left", "Reach for the loaf", "Slide the loaf toward the drop"]
