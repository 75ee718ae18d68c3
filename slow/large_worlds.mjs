#!/usr/bin/env node
// Reads thousands of books on the built server, by the calls that readers would make, and times the
// studio's queries before and after a restart. In an empty folder, run
//
//     PROGRAM=…/tmp/main PORT=8099 URL=http://127.0.0.1:8099 …/slow/large_worlds.mjs finished
//
// and then the same with "waiting" in another. The two take over a minute.
import assert from "node:assert/strict"
import { once } from "node:events"
import { setTimeout as sleep } from "node:timers/promises"
import { password, signIn, start } from "../test/support/server.mjs"

const world = {
  finished: { readers: 50, booksEach: 160, choices: 1, ends: true },
  waiting: { readers: 800, booksEach: 3, choices: 6, ends: false },
}[process.argv[2]]
const books = world.readers * world.booksEach
const range = count => [...Array(count).keys()]

async function publishScenes(editor) {
  for (const number of range(10)) {
    const facts = []
    for (const i of range(49 + world.choices)) {
      facts.push(await editor("facts/add", { details: { wording: `Fact ${number}.${i}` } }))
    }

    const choices = range(world.choices).map(id => (
      { id, label: `Way ${id}`, makes_true: facts.slice(id, id + 50), is_ending: world.ends && number == 9 }
    ))
    await publish(editor, { title: `Scene ${number}`, body: "Text.", choices })
  }
}

async function publish(editor, script) {
  const id = await editor("scenes/add", { written: { script } })
  await editor("publishing/publish", { seen: (await editor("catalog/details", { id })).standing })
}

// With SMTP=log, the server prints each invitation.
async function invite(editor, name) {
  const seen = log.length
  await editor("people/invite", { name, email: `${name}@example.com`, role: "reader" })
  let code
  while (!(code = log.slice(seen).match(/\/reset#([\w.~-]+)/)?.[1])) await sleep(5)
  await editor("reset/set_password", { code, password })
  return signIn(name)
}

async function readBooks(reader) {
  await reader("alerts/set_on", { is_on: true })
  for (const _ of range(world.booksEach)) {
    const book_number = await reader("shelf/begin_book")
    for (const page of range(10)) {
      const picked = Math.floor(Math.random() * world.choices)
      await reader("reading/choose", { book_number, page_number: page + 1, picked })
    }
  }
}

async function checkStudio(editor) {
  async function timed(name, args) {
    const began = performance.now(), result = await editor(name, args)
    console.log(`${name}: ${Math.round(performance.now() - began)} ms`)
    return result
  }

  const board = await timed("waiting/board", { page: books })
  assert.deepEqual([board.readers, board.finished, board.waiting], [world.readers, ...world.ends ? [books, 0] : [0, books]])
  assert.equal((await timed("waiting/reach", { id: null, conditions: {} })).reached, board.waiting)
  const byScene = await timed("counts/of_scenes"), byFact = await timed("counts/of_facts")
  assert.deepEqual(Object.values(byScene), Array(10).fill(books))
  assert.equal(Object.values(byFact).reduce((sum, count) => sum + count), 500 * books)
  assert.equal((await timed("counts/of_scene", { id: Object.keys(byScene)[9] })).books, books)
  await timed("rehearsal/prefill_after", { picks: Array(10).fill(0), with_drafts: false })
}

process.env.SMTP = "log"
let log = "", server = await start({ onLog: text => log += text })
try {
  const editor = await signIn("editor"), readers = []
  await publishScenes(editor)
  for (const number of range(world.readers)) readers.push(await invite(editor, `reader${number}`))
  await Promise.all(range(50).map(async () => { while (readers.length) await readBooks(readers.pop()) }))
  await checkStudio(editor)

  server.kill("SIGKILL")
  await once(server, "exit")
  server = await start()
  await checkStudio(editor)
  await publish(editor, { title: "Spring", body: "Thaw.", choices: [{ id: 0, label: "Go" }] })
  assert.equal((await editor("waiting/board", { page: 1 })).waiting, 0)
} finally {
  server.kill()
}
