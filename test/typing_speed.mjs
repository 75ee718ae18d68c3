#!/usr/bin/env node
// Typing in a scene's form takes about as long with 3,000 facts in the world as with seven. This
// goes by the page's own processor time in Chromium, so that a busy machine doesn't decide it.
import assert from "node:assert/strict"
import { writeFileSync } from "node:fs"
import { setTimeout as sleep } from "node:timers/promises"
import { openTab } from "./support/chromium.mjs"
import { password, signIn, start } from "./support/server.mjs"

const { PORT, SKIP_FILE, URL } = process.env

// The other scripts start with this one and are soon over. Waiting keeps their load out of the
// timings, and this one's out of play.sh, whose own Chromium can be slow to close.
await sleep(10_000)
const tab = await openTab()
if (!tab) {
  writeFileSync(SKIP_FILE, "Chromium isn't installed")
  process.exit(0)
}

const find = selector => `document.querySelector(${JSON.stringify(selector)})`

async function processorSeconds() {
  const { metrics } = await tab.send("Performance.getMetrics")
  return metrics.find(it => it.name == "TaskDuration").value
}

async function secondsToType(selector, text) {
  await tab.evaluate(`${find(selector)}.focus(); ${find(selector)}.select()`)
  const before = await processorSeconds()
  for (const key of text) await tab.send("Input.dispatchKeyEvent", { type: "keyDown", key, text: key })
  await tab.waitFor(`${find(selector)}.value == ${JSON.stringify(text)}`)
  return await processorSeconds() - before
}

// Each of its lists has some of these facts.
function sceneWith(facts) {
  const [some, others] = [facts.slice(0, 3), facts.slice(3, 7)]
  const choices = [0, 1, 2, 3, 4, 5].map(id => ({ id, label: "Row", makes_true: some, makes_false: others }))
  return { script: { title: "Ferry", choices }, conditions: { needs: some, rules_out: others } }
}

const servers = []

// Returns the addresses of its two forms.
async function worldWith(factCount, url) {
  servers.push(await start({ url }))
  const call = await signIn("editor", url), facts = []
  while (facts.length < factCount) {
    const numbers = Array.from({ length: Math.min(50, factCount - facts.length) }, (_, i) => facts.length + i)
    const add = number => call("facts/add", { details: { wording: `Villager ${number} has heard the bell` } })
    facts.push(...await Promise.all(numbers.map(add)))
  }

  const id = await call("scenes/add", { written: sceneWith(facts) })
  return { url, new: `${url}/studio/scenes/new`, edit: `${url}/studio/scenes/${id}/edit` }
}

// The form has six choices, and nothing left in it from before. One fact field has words in it, as
// it may while she writes.
async function openForm(world, form) {
  await tab.send("Page.navigate", { url: `${world.url}/healthz` })
  await tab.waitFor(`location.href == "${world.url}/healthz"`)
  await tab.send("Storage.clearDataForOrigin", { origin: world.url, storageTypes: "local_storage,indexeddb" })
  await tab.send("Page.navigate", { url: world.url })
  await tab.waitFor(find("h1, form"))
  await tab.evaluate(`fetch("/_calls/account/sign_in", {
    method: "POST",
    headers: { "content-type": "application/json" },
    body: JSON.stringify({ email: "editor@example.com", password: "${password}" }),
  })`)

  await tab.send("Page.navigate", { url: world[form] })
  await tab.waitFor(find("#scene-form"))
  for (let number = 1; number <= 6; number++) {
    const choice = find(`[aria-label="Remove Choice ${number}"]`)
    await tab.evaluate(`${choice} ?? ${find(".add-choice")}.click()`)
    await tab.waitFor(choice)
  }

  await secondsToType(`[aria-label="Must not be true"]`, "bell")
}

// For a longer text, which takes this script over a minute, pass its length.
const fields = {
  title: [".title", 100],
  text: [".body", Number(process.argv[2] ?? 100)],
  choice: [`[aria-label="Choice 6: What the reader does"]`, 100],
  passage: [`[aria-label="Choice 6: What she reads next"]`, 100],
}

async function timings(world, form, names) {
  await openForm(world, form)
  const seconds = []
  for (const [selector, length] of names.map(name => fields[name])) {
    seconds.push(await secondsToType(selector, "bell ".repeat(length / 5)))
  }
  return seconds
}

// The machine's speed drifts, so the two worlds are timed one straight after the other.
async function overTwiceAsSlow(worlds, form, names) {
  const [few, many] = [await timings(worlds[0], form, names), await timings(worlds[1], form, names)]
  names.forEach((name, i) => console.log(`${form} ${name}: ${few[i].toFixed(2)} s, then ${many[i].toFixed(2)} s`))
  return names.filter((_, i) => many[i] > 2 * few[i])
}

try {
  await tab.send("Performance.enable", { timeDomain: "threadTicks" })
  const worlds = [await worldWith(7, URL), await worldWith(3_000, URL.replace(PORT, Number(PORT) + 1))]
  for (const form of ["new", "edit"]) {
    // One timing can still be half as long again by chance, so a field has three tries.
    let slow = Object.keys(fields)
    for (let tries = 0; tries < 3 && slow.length > 0; tries++) slow = await overTwiceAsSlow(worlds, form, slow)
    assert.deepEqual(slow, [])
  }

  await secondsToType(`[aria-label="Must be true"]`, "Villager 2999")
  await tab.waitFor(`${find("[role=option]")}?.textContent == "Villager 2999 has heard the bell"`)
} finally {
  tab.close()
  for (const server of servers) server.kill()
}
