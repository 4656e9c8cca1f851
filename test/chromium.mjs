// Drives the built site in a real Chromium, for the scripts beside this. They need its back/forward
// cache and its separate processes, which a page test doesn't have.
import { spawn } from "node:child_process"
import { once } from "node:events"
import fs from "node:fs"
import http from "node:http"
import os from "node:os"
import path from "node:path"
import { setTimeout as sleep } from "node:timers/promises"

const types = { ".html": "text/html", ".js": "text/javascript", ".svg": "image/svg+xml" }

function serve(request, response) {
  const file = path.join(process.env.SITE, request.url == "/" ? "index.html" : request.url)
  const isOurs = fs.existsSync(file)
  response.setHeader("content-type", isOurs ? types[path.extname(file)] : "text/html")
  response.end(isOurs ? fs.readFileSync(file) : "<h1>Some other page</h1>")
}

// Runs each of `checks` in a new tab, and fails the script if any of them throws.
export async function runInTabs(checks) {
  const server = http.createServer(serve).listen(0, "127.0.0.1")
  await once(server, "listening")
  const profile = fs.mkdtempSync(path.join(os.tmpdir(), "screener-"))
  const browser = spawn(
    process.env.CHROME_PATH || process.env.CHROME || "chromium",
    ["--headless", "--no-sandbox", "--remote-debugging-pipe", `--user-data-dir=${profile}`],
    { stdio: ["ignore", "ignore", "ignore", "pipe", "pipe"], timeout: 300_000 },
  )

  const send = connect(browser)
  for (const [title, check] of checks) {
    const tab = await openTab(send, server.address().port)
    await check(tab).catch(error => {
      console.error(`FAILED: ${title}\n${error.message}\n`)
      process.exitCode = 1
    })
    await tab.close()
  }

  send("Browser.close")
  await once(browser, "exit")
  server.close()
  fs.rmSync(profile, { recursive: true, force: true, maxRetries: 10 })
}

function connect(browser) {
  const waiting = new Map()
  let partial = ""
  browser.stdio[4].setEncoding("utf8").on("data", chunk => {
    const messages = (partial + chunk).split("\0")
    partial = messages.pop()
    for (const reply of messages.map(text => JSON.parse(text))) waiting.get(reply.id)?.(reply.result)
  })
  browser.on("exit", () => waiting.forEach(resolve => resolve()))

  return (method, params, sessionId) => new Promise(resolve => {
    const id = waiting.size + 1
    waiting.set(id, resolve)
    browser.stdio[3].write(JSON.stringify({ id, method, params, sessionId }) + "\0")
  })
}

async function openTab(send, port) {
  const { targetId } = await send("Target.createTarget", { url: "about:blank" })
  const { sessionId } = await send("Target.attachToTarget", { targetId, flatten: true })
  const call = (method, params) => send(method, params, sessionId)
  const addresses = {
    screener: `http://127.0.0.1:${port}/`,
    "same site": `http://127.0.0.1:${port}/home`,
    "another site": `http://localhost:${port}/home`,
  }

  // Calls a function in the page, once that has drawn its next frame.
  async function inPage(code, ...values) {
    const expression = `new Promise(requestAnimationFrame).then(() => (${code})(...${JSON.stringify(values)}))`
    const reply = await call("Runtime.evaluate", { expression, returnByValue: true, awaitPromise: true })
    return reply?.result.value
  }

  async function waitFor(code, ...values) {
    for (let tries = 0; tries < 500; tries++) {
      if (await inPage(code, ...values)) return
      await sleep(20)
    }

    throw new Error(`Gave up waiting for ${values.join(", ") || "a page"}.`)
  }

  async function navigate(method, params) {
    await inPage(() => {
      window.isLeaving = true
      addEventListener("pageshow", () => window.isLeaving = false)
    })
    await call(method, params)
    await waitFor(() => !window.isLeaving && document.querySelector("h1") != null)
  }

  const tab = {
    close: () => send("Target.closeTarget", { targetId }),
    open: place => navigate("Page.navigate", { url: addresses[place] }),
    reload: () => navigate("Page.reload"),

    // Presses Forward this many times, or Back if it's negative.
    async move(presses) {
      for (let done = 0; done < Math.abs(presses); done++) {
        const { entries, currentIndex } = await call("Page.getNavigationHistory")
        const entryId = entries[currentIndex + Math.sign(presses)].id
        await navigate("Page.navigateToHistoryEntry", { entryId })
      }
    },

    async click(...labels) {
      for (const label of labels) {
        await waitFor(wanted => {
          const area = document.querySelector("dialog[open]") ?? document
          const control = [...area.querySelectorAll("button, label, input")]
            .find(it => (it.ariaLabel ?? it.textContent.trim()) == wanted)
          control?.click()
          return control != null
        }, label)
      }
    },

    async add(name, relation, age) {
      await tab.click("People", "Add someone", relation, age)
      await inPage(text => {
        const field = document.querySelector("dialog input")
        field.value = text
        field.dispatchEvent(new Event("input", { bubbles: true }))
      }, name)
      await tab.click("Save")
    },

    texts: selector => inPage(
      wanted => [...document.querySelectorAll(wanted)].map(it => it.textContent.trim()),
      selector,
    ),

    stored: () => inPage(() => JSON.stringify([{ ...sessionStorage }, { ...localStorage }])),
  }

  return tab
}
