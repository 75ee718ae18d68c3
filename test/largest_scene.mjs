#!/usr/bin/env node
// Sends the largest scene that the form allows through the built server: it's saved, published,
// read, edited, and still as it was in the reader's book after the server has been killed.
import assert from "node:assert/strict"
import { spawn } from "node:child_process"
import { once } from "node:events"
import { setTimeout as sleep } from "node:timers/promises"

const { PROGRAM, URL } = process.env
const editor = { email: "editor@example.com", password: "a-password" }
let server
let cookie = ""

async function start() {
  const env = { ...process.env, ADMIN_EMAIL: editor.email, ADMIN_PASSWORD: editor.password }
  server = spawn(PROGRAM, { env, stdio: "ignore", timeout: 120_000 })
  for (let tries = 0; tries < 300; tries++) {
    if (await fetch(`${URL}/healthz`).then(reply => reply.ok, () => false)) return
    await sleep(100)
  }
  assert.fail("the server didn't start")
}

async function call(name, args = {}) {
  const headers = { "content-type": "application/json", cookie }
  const body = JSON.stringify(args)
  const reply = await fetch(`${URL}/_calls/${name}`, { method: "POST", headers, body })
  if (!reply.ok) throw new Error(`${name} got ${reply.status}: ${await reply.text()}`)
  cookie ||= reply.headers.getSetCookie().map(line => line.split(";")[0]).join("; ")
  return reply.json()
}

// Each letter takes four bytes.
function largestScene(letter, facts) {
  const choices = [0, 1, 2, 3, 4, 5].map(id => ({
    id,
    label: letter.repeat(200),
    outcome: letter.repeat(2_000),
    makes_true: facts.slice(0, 50),
    makes_false: facts.slice(50),
  }))

  return {
    script: { title: letter.repeat(120), body: letter.repeat(20_000), choices },
    conditions: { needs: [], rules_out: facts.slice(50) },
  }
}

try {
  await start()
  await call("account/sign_in", editor)
  const facts = []
  for (let i = 0; i < 100; i++) facts.push(await call("facts/add", { details: { wording: `${i}` } }))

  const [was, now] = [largestScene("𝔸", facts), largestScene("𝔹", facts)]
  const id = await call("scenes/add", { written: was })
  await call("publishing/publish", { seen: (await call("catalog/details", { id })).standing })
  await call("reading/turn_page")
  await call("scenes/update", { id, change: { was, now } })
  await call("reading/choose", { page_number: 1, picked: 5 })

  const tooLong = { ...was, script: { ...was.script, body: `${was.script.body}!` } }
  await assert.rejects(call("scenes/add", { written: tooLong }), /Keep a scene to 20,000/)

  server.kill("SIGKILL")
  await once(server, "exit")
  await start()
  const [page] = await call("reading/book")
  assert.equal(page.body, was.script.body)
  assert.equal(page.chosen.outcome, was.script.choices[5].outcome)
  assert.equal((await call("reading/bookmark")).so_far.length, 50)
} finally {
  server.kill()
}
