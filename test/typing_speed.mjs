#!/usr/bin/env node
// Typing in a scene's form takes about as long with 3,000 facts in the world as with seven. This
// goes by the page's own processor time in Chromium, so that a busy machine doesn't decide it.
import assert from "node:assert/strict"
import { writeFileSync } from "node:fs"
import { openTab } from "./support/chromium.mjs"
import { password, signIn, start } from "./support/server.mjs"

const { SKIP_FILE, URL } = process.env
const tab = await openTab()
if (!tab) {
  writeFileSync(SKIP_FILE, "Chromium isn't installed")
  process.exit(0)
}

const find = selector => `document.querySelector(${JSON.stringify(selector)})`

async function processorSeconds() {
  const { metrics } = await tab.send("Performance.getMetrics")
  return metrics.find(it => it.name == "TaskDuration").value
}

async function secondsToType(selector, text) {
  await tab.evaluate(`${find(selector)}.focus(); ${find(selector)}.select()`)
  const before = await processorSeconds()
  for (const key of text) await tab.send("Input.dispatchKeyEvent", { type: "keyDown", key, text: key })
  await tab.waitFor(`${find(selector)}.value == ${JSON.stringify(text)}`)
  return await processorSeconds() - before
}

// Opens a form that has nothing left in it from before, and gives it six choices.
async function openForm(address) {
  await tab.send("Page.navigate", { url: `${URL}/healthz` })
  await tab.waitFor(`location.pathname == "/healthz"`)
  await tab.send("Storage.clearDataForOrigin", { origin: URL, storageTypes: "local_storage,indexeddb" })
  await tab.send("Page.navigate", { url: `${URL}${address}` })
  await tab.waitFor(find("#scene-form"))
  for (let number = 1; number <= 6; number++) {
    const choice = find(`[aria-label="Remove Choice ${number}"]`)
    await tab.evaluate(`${choice} ?? ${find(".add-choice")}.click()`)
    await tab.waitFor(choice)
  }
}

const fields = {
  title: [".title", 100],
  text: [".body", 500],
  choice: [`[aria-label="Choice 6: What the reader does"]`, 100],
  passage: [`[aria-label="Choice 6: What she reads next"]`, 100],
}

// One fact field is left with words in it, as it may be while she writes.
async function timings(id) {
  const seconds = {}
  for (const [form, address] of [["new", "/studio/scenes/new"], ["edit", `/studio/scenes/${id}/edit`]]) {
    await openForm(address)
    await secondsToType(`[aria-label="Must not be true"]`, "bell")
    for (const [name, [selector, length]] of Object.entries(fields)) {
      seconds[`${form} ${name}`] = await secondsToType(selector, "bell ".repeat(length / 5))
    }
  }
  return seconds
}

// Each of its lists has some of these facts.
function sceneWith(facts) {
  const [some, others] = [facts.slice(0, 3), facts.slice(3)]
  const choices = [0, 1, 2, 3, 4, 5].map(id => ({ id, label: "Row", makes_true: some, makes_false: others }))
  return { script: { title: "Ferry", choices }, conditions: { needs: some, rules_out: others } }
}

const server = await start()
try {
  const call = await signIn("editor")
  const facts = []
  async function growTo(count) {
    while (facts.length < count) {
      const wording = `Villager ${facts.length} has heard the bell`
      facts.push(await call("facts/add", { details: { wording } }))
    }
  }

  await tab.send("Performance.enable", { timeDomain: "threadTicks" })
  await tab.send("Page.navigate", { url: URL })
  await tab.waitFor(find("form"))
  await tab.evaluate(`fetch("/_calls/account/sign_in", {
    method: "POST",
    headers: { "content-type": "application/json" },
    body: JSON.stringify({ email: "editor@example.com", password: "${password}" }),
  })`)

  await growTo(7)
  const id = await call("scenes/add", { written: sceneWith(facts) })
  const few = await timings(id)
  await growTo(3_000)

  // A timing can be half as long again by chance, so a field has three tries.
  let slow = Object.keys(few)
  for (let tries = 0; tries < 3 && slow.length > 0; tries++) {
    const many = await timings(id)
    for (const name of slow) console.log(`${name}: ${few[name].toFixed(2)} s, then ${many[name].toFixed(2)} s`)
    slow = slow.filter(name => many[name] > 2 * few[name])
  }
  assert.deepEqual(slow, [])

  await secondsToType(`[aria-label="Must be true"]`, "Villager 2999")
  await tab.waitFor(`${find("[role=option]")}?.textContent == "Villager 2999 has heard the bell"`)
} finally {
  tab.close()
  server.kill()
}
