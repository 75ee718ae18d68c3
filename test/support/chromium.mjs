// Opens a tab in Chromium, for a script that has to measure the real page.
import { spawn } from "node:child_process"
import { once } from "node:events"
import { mkdtempSync } from "node:fs"
import { resolve } from "node:path"
import { setTimeout as sleep } from "node:timers/promises"

// Returns null if Chromium isn't installed.
export async function openTab() {
  const flags = ["--headless", "--no-sandbox", "--remote-debugging-pipe", "--window-size=1280,800"]
  const browser = spawn("chromium", [...flags, `--user-data-dir=${resolve(mkdtempSync("profile"))}`], {
    stdio: ["ignore", "ignore", "ignore", "pipe", "pipe"],
    timeout: 600_000,
  })
  if (!await once(browser, "spawn").then(() => true, () => false)) return null

  const waiting = new Map()
  let unread = "", lastId = 0, sessionId
  browser.stdio[4].setEncoding("utf8").on("data", text => {
    const messages = (unread + text).split("\0")
    unread = messages.pop()
    for (const message of messages.map(it => JSON.parse(it))) waiting.get(message.id)?.(message)
  })

  // Sends a command of the DevTools protocol.
  async function send(method, params = {}) {
    const id = ++lastId
    browser.stdio[3].write(`${JSON.stringify({ id, sessionId, method, params })}\0`)
    const { result, error } = await new Promise(answer => waiting.set(id, answer))
    if (error) throw new Error(`${method}: ${error.message}`)
    return result
  }

  async function evaluate(expression) {
    const reply = await send("Runtime.evaluate", { expression, awaitPromise: true, returnByValue: true })
    if (reply.exceptionDetails) throw new Error(`${expression}: ${reply.result.description}`)
    return reply.result.value
  }

  async function waitFor(condition) {
    for (let tries = 0; tries < 600; tries++) {
      if (await evaluate(`Boolean(${condition})`).catch(() => false)) return
      await sleep(50)
    }
    throw new Error(`this never came true: ${condition}`)
  }

  const { targetId } = await send("Target.createTarget", { url: "about:blank" })
  sessionId = (await send("Target.attachToTarget", { targetId, flatten: true })).sessionId
  return { send, evaluate, waitFor, close: () => browser.kill() }
}
