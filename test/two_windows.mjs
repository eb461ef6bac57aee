#!/usr/bin/env node
// A word in one window never erases what another has just saved, though the sheet is slow to open.
import assert from "node:assert/strict"
import { Browser, serve, sleep } from "./lib/chromium.mjs"
import { free_rows, go_to_row, saved_sheet, says_refused } from "./lib/portrait.mjs"
import { short_message, start_grand, words_in } from "./lib/portrait.mjs"

const address = await serve(process.env.SITE)
const browser = new Browser()
const [first, second] = [await browser.window(), await browser.window()]
await first.visit(address)
await start_grand(first, short_message)
await second.visit(address)
const settle = () => Promise.all([first.settle(), second.settle()])

// The second window types while the first is busy with a tone, and so can't hear of the word.
for (const button of ["Darker", "Lighter"]) {
  const [row] = await free_rows(first)
  await go_to_row(second, row)
  await settle()
  await first.slow(3)
  first.click(button).catch(() => {})
  await sleep(150)

  // The second time, it's reloaded too, so it never hears.
  const reload = button === "Lighter" && first.visit(address)
  await sleep(150)
  await second.press("Enter")
  await reload
  await first.slow(1)
  await settle()
  await settle()

  const refused = [await says_refused(first), await says_refused(second)]
  const sheet = await saved_sheet(second)
  if (!reload) assert.equal(sheet.tone ?? 0, refused[0] ? 0 : 1, "the tone")

  // If the tone has moved the message to the caret, Enter steps past it.
  if (!sheet.rows[row].fixed) {
    assert.equal(words_in(sheet.rows[row]).length, refused[1] ? 0 : 1, `the word after ${button}`)
  }
}

for (const gap of [100, 300, 600, 1000]) {
  const [ours, theirs] = await free_rows(first)
  await Promise.all([go_to_row(first, ours), go_to_row(second, theirs)])
  await settle()
  first.press("Enter")
  await sleep(250)
  first.press("Enter")
  await sleep(gap)
  await second.press("Enter")
  await settle()

  const is_refused = await says_refused(second)
  await first.visit(address)
  const { rows } = await saved_sheet(first)
  assert.equal(words_in(rows[ours]).length, 2, `the first window's words, after ${gap} ms`)
  assert.equal(words_in(rows[theirs]).length, is_refused ? 0 : 1, `the second's, after ${gap} ms`)
}

await browser.quit()
