// What the scripts in test/ share: starting the built server, and calling it as the page would.
import assert from "node:assert/strict"
import { spawn } from "node:child_process"
import { setTimeout as sleep } from "node:timers/promises"

const { PROGRAM, URL } = process.env
export const password = "a-password"

// `onLog` is given what the server logs, a piece at a time. A second server needs its own `url`.
export async function start({ onLog = () => {}, url = URL } = {}) {
  const own = url == URL ? {} : { PORT: url.split(":").pop(), DATA: "other_data" }
  const env = { ...process.env, ...own, ADMIN_EMAIL: "editor@example.com", ADMIN_PASSWORD: password }
  const server = spawn(PROGRAM, { env, stdio: ["ignore", "ignore", "pipe"], timeout: 600_000 })
  server.stderr.setEncoding("utf8").on("data", onLog)
  for (let tries = 0; tries < 300; tries++) {
    if (await fetch(`${url}/healthz`).then(reply => reply.ok, () => false)) return server
    await sleep(100)
  }
  server.kill()
  assert.fail("the server didn't start")
}

// Returns a function that calls an export as that person.
export async function signIn(person, url = URL) {
  let cookie = ""
  async function call(name, args = {}) {
    const headers = { "content-type": "application/json", cookie }
    const body = JSON.stringify(args)
    const reply = await fetch(`${url}/_calls/${name}`, { method: "POST", headers, body })
    if (!reply.ok) throw new Error(`${name} got ${reply.status}: ${await reply.text()}`)
    cookie ||= reply.headers.getSetCookie().map(line => line.split(";")[0]).join("; ")
    return reply.json()
  }

  await call("account/sign_in", { email: `${person}@example.com`, password })
  return call
}
