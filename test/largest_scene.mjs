#!/usr/bin/env node
// Sends the largest scene that the form allows through the built server: it's saved, published,
// read, edited, and still as it was in the reader's book after the server has been killed. Her
// next book has the reminder of it.
import assert from "node:assert/strict"
import { once } from "node:events"
import { signIn, start } from "./support/server.mjs"

// Each letter takes four bytes.
function largestScene(letter, facts) {
  const choices = [0, 1, 2, 3, 4, 5].map(id => ({
    id,
    label: letter.repeat(200),
    outcome: letter.repeat(2_000),
    makes_true: facts.slice(0, 50),
    makes_false: facts.slice(50),
  }))

  return {
    script: { title: letter.repeat(120), body: letter.repeat(20_000), choices },
    conditions: { needs: [], rules_out: facts.slice(50) },
  }
}

let server = await start()
try {
  const call = await signIn("editor")
  const facts = []
  for (let i = 0; i < 100; i++) facts.push(await call("facts/add", { details: { wording: `${i}` } }))

  const [was, now] = [largestScene("𝔸", facts), largestScene("𝔹", facts)]
  const id = await call("scenes/add", { written: was })
  await call("publishing/publish", { seen: (await call("catalog/details", { id })).standing })
  await call("reading/turn_page", { book_number: 1 })
  await call("scenes/update", { id, change: { was, now } })
  await call("reading/choose", { book_number: 1, page_number: 1, picked: 5 })

  const tooLong = { ...was, script: { ...was.script, body: `${was.script.body}!` } }
  await assert.rejects(call("scenes/add", { written: tooLong }), /Keep a scene to 20,000/)

  server.kill("SIGKILL")
  await once(server, "exit")
  server = await start()
  const [page] = (await call("reading/book")).pages
  assert.equal(page.body, was.script.body)
  assert.equal(page.chosen.outcome, was.script.choices[5].outcome)
  assert.equal((await call("reading/bookmark")).so_far.length, 50)

  const reworded = structuredClone(now)
  reworded.script.choices.forEach(choice => choice.label = was.script.choices[5].label)
  await call("scenes/update", { id, change: { was: now, now: reworded } })
  await call("shelf/begin_book")
  const mark = { books: [1], outcome: was.script.choices[5].outcome, is_ending: false }
  assert.deepEqual((await call("reading/bookmark")).marks, Array(6).fill(mark))
} finally {
  server.kill()
}
