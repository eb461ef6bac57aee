#!/usr/bin/env node
// After the browser is killed, the last words come back, however early a key is pressed.
import assert from "node:assert/strict"
import { cpSync } from "node:fs"
import { Browser, new_profile, serve, sleep } from "./lib/chromium.mjs"
import { free_rows, go_to_row, saved_sheet, short_message, start_grand } from "./lib/portrait.mjs"
import { words_in } from "./lib/portrait.mjs"

const address = await serve(process.env.SITE)
const killed = new_profile()

async function open(profile) {
  const browser = new Browser(profile)
  return [browser, await browser.window()]
}

let [browser, window] = await open(killed)
await window.visit(address)
await start_grand(window, short_message)
await browser.quit()

// Chromium writes the first word to its disk within 7 s, and the rest only a minute later.
;[browser, window] = await open(killed)
await window.visit(address)
const rows = (await free_rows(window)).slice(-3)
const lines = ["WEB", "ILL MEW BANANA", "CITY JUT"]
for (const [at, line] of lines.entries()) {
  await go_to_row(window, rows[at])
  await window.type(`${line} `)
  await sleep([7000, 0, 3000][at])
}

await window.settle()
await browser.kill()

async function expect_six_words(when) {
  const sheet = await saved_sheet(window)
  assert.deepEqual(rows.map(row => words_in(sheet.rows[row]).join(" ")), lines, when)
}

for (const delay of [150, 400, 600]) {
  const profile = new_profile()
  cpSync(killed, profile, { recursive: true, filter: path => !path.includes("Singleton") })
  ;[browser, window] = await open(profile)
  const visit = window.visit(address)
  await sleep(delay)
  await window.press("Enter")
  await visit
  await window.settle()
  await expect_six_words(`with a key at ${delay} ms`)
  await window.visit(address)
  await expect_six_words(`after a reload, with a key at ${delay} ms`)
  await browser.quit()
}
