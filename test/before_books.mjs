#!/usr/bin/env node
// Starts the built server on data that the last release without books saved. It has the sample,
// with Rae choosing on "Who Answers the Bell" and Sam waiting. The answers here are that release's.
import assert from "node:assert/strict"
import { execFileSync } from "node:child_process"
import { once } from "node:events"
import { signIn, start } from "./support/server.mjs"

const saved = {
  rae: {
    stage: "choosing",
    so_far: [
      "Ivo knows whose child you are",
      "Mara has drowned",
      "The town knows who signed",
      "The bell has been rung",
    ],
    pages: [
      ["The Road Comes Back", "2027-01-09T00:04:19.260Z", "Tell him your mother's name"],
      ["Mara's Ferry", "2027-01-09T00:04:19.264Z", "Reach for the box"],
      ["A Wake Without a Body", "2027-01-09T00:04:19.267Z", "Hand him the ledger"],
      ["The Tower at St. Anne's", "2027-01-09T00:04:19.271Z", "Ring the bell"],
      ["Who Answers the Bell", "2027-01-09T00:04:19.274Z", undefined],
    ],
  },
  sam: {
    stage: "waiting",
    so_far: ["Ivo knows whose child you are", "Mara owes you her life"],
    pages: [
      ["The Road Comes Back", "2027-01-09T00:04:20.801Z", "Tell him your mother's name"],
      ["Mara's Ferry", "2027-01-09T00:04:20.804Z", "Reach for Mara"],
      ["Supper at the Lock House", "2027-01-09T00:04:20.807Z", "Leave it with her"],
      ["The Tower at St. Anne's", "2027-01-09T00:04:20.810Z", "Tie up the rope and leave"],
    ],
  },
}

async function firstBook(reader) {
  const [book, mark] = [await reader("reading/book"), await reader("reading/bookmark")]
  assert.deepEqual([book.number, mark.book_number], [1, 1])
  const pages = book.pages.map(page => [page.title, page.opened_at, page.chosen?.label])
  return { stage: mark.stage, so_far: mark.so_far, pages }
}

execFileSync("tar", ["-xzf", `${import.meta.dirname}/support/before_books.tar.gz`])
let server = await start()
try {
  const [editor, rae, sam] = [await signIn("editor"), await signIn("rae"), await signIn("sam")]
  assert.deepEqual({ rae: await firstBook(rae), sam: await firstBook(sam) }, saved)

  const board = await editor("waiting/board", { page: 1 })
  assert.deepEqual([board.readers, board.to_read, board.waiting, board.finished], [2, 1, 1, 0])
  assert.equal(board.situations[0].since, "2027-01-09T00:04:20.812Z")

  const scenes = await editor("catalog/list")
  assert.equal(scenes.length, 7)
  for (const { id } of scenes) {
    const { script } = await editor("catalog/details", { id })
    assert.deepEqual(script.choices.map(choice => choice.is_ending), [false, false])
  }

  // "Open the door" still leads on, and Sam's wait still ends when a scene fits.
  await rae("reading/choose", { book_number: 1, page_number: 5, picked: 0 })
  const script = { title: "Rain", body: "It rains.", choices: [{ id: 1, label: "Wait" }] }
  const id = await editor("scenes/add", { written: { script } })
  await editor("publishing/publish", { seen: (await editor("catalog/details", { id })).standing })
  await sam("reading/turn_page", { book_number: 1 })

  server.kill("SIGKILL")
  await once(server, "exit")
  server = await start()
  assert.equal((await firstBook(rae)).pages[5][0], "Supper at the Lock House")
  assert.equal((await firstBook(sam)).pages[4][0], "Rain")
} finally {
  server.kill()
}
