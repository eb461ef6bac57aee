#!/usr/bin/env node
// Two windows make changes of several kinds at random moments, at several speeds. No save may lack
// a word that an earlier one had, and no change may go missing unless its window says so.
import assert from "node:assert/strict"
import { Browser, serve, sleep } from "../test/lib/chromium.mjs"
import { free_rows, go_to_row, saved_sheet, says_refused } from "../test/lib/portrait.mjs"
import { long_message, short_message, start_grand, words_in } from "../test/lib/portrait.mjs"

// Two saves that are this close may lose one.
const few_milliseconds = 10

let seed = Number(process.argv[2] ?? 1)
const below = count => (seed = seed * 48271 % 2147483647) % count
const address = await serve(process.env.SITE)

function record_saves() {
  const set = Storage.prototype.setItem
  window.saves = []
  Storage.prototype.setItem = function (key, text) {
    if (key.includes("portrait/")) saves.push({ at: Date.now(), key, text })
    set.call(this, key, text)
  }
}

// Returns whether a save was lost within the limit.
function check_saves(saves) {
  const latest = new Map()
  let is_excused = false
  for (const save of saves.sort((a, b) => a.at - b.at)) {
    const earlier = latest.get(save.key)
    latest.set(save.key, save)
    if (!earlier) continue
    const { rows } = JSON.parse(save.text)
    if (JSON.parse(earlier.text).rows.every((row, at) => rows[at].text.includes(row.text.trim()))) continue
    assert.ok(save.at - earlier.at <= few_milliseconds, `a word was erased after ${save.at - earlier.at} ms`)
    is_excused = true
  }

  return is_excused
}

async function play(window, keys) {
  for (const { pause, key } of keys) {
    await sleep(pause)
    if (key === "Enter") window.press(key)
    else window.run(label => [...document.querySelectorAll("button")].find(it => it.textContent === label).click(), key)
  }
}

const draw = key => ({ pause: 20 + below(700), key })
const draw_words = () => Array.from({ length: 1 + below(3) }, () => draw("Enter"))

for (const [message, rates] of [[short_message, [1, 1]], [long_message, [1, 4]], [short_message, [6, 2]]]) {
  const browser = new Browser()
  const windows = [await browser.window(), await browser.window()]
  const in_both = step => Promise.all(windows.map(step))
  await windows[0].visit(address)
  await start_grand(windows[0], message)
  await windows[1].visit(address)
  await in_both(window => window.run(record_saves))

  for (let round = 0; round < 8; round++) {
    const before = await saved_sheet(windows[0])
    const rows = await free_rows(windows[0])
    if (rows.length < 2) break
    await in_both((window, at) => go_to_row(window, rows[at]))
    await in_both((window, at) => window.slow(rates[at]))
    await in_both(window => window.settle())

    const keys = [draw_words(), draw_words()]
    const [other_change, who] = [round === 7 ? "Start typing" : [null, before.tone ? "Lighter" : "Darker"][below(2)], below(2)]
    if (other_change) keys[who] = [draw(other_change)]
    if (round === 7) await windows[who].click("New portrait").then(() => windows[who].settle())
    await in_both((window, at) => play(window, keys[at]))
    for (const _ of [1, 2, 3]) await in_both(window => window.settle())
    await in_both(window => window.slow(1))

    const is_excused = check_saves((await in_both(window => window.run(() => saves.splice(0)))).flat())
    const refused = await in_both(says_refused)
    console.log(rates, JSON.stringify(keys), { refused, is_excused })
    if (is_excused || round === 7) continue
    const after = await saved_sheet(windows[0])
    for (const at of [0, 1].filter(at => !refused[at])) {
      if (other_change && at === who) assert.notEqual(after.tone, before.tone)
      else if (!after.rows[rows[at]].fixed) assert.equal(words_in(after.rows[rows[at]]).length, keys[at].length)
    }
  }

  await browser.quit()
}
