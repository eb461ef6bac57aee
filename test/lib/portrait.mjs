// What the scripts do with the page.

export const short_message = "Happy birthday, Dad!"
export const long_message = "Happy birthday to my dear old dad from us all ".repeat(4)

// Starts a sheet of the slowest size, with every row yours.
export async function start_grand(window, message) {
  await window.click("New portrait")
  await window.settle()
  await window.run(() => {
    const size = document.querySelector("dialog select")
    size.value = "grand"
    size.dispatchEvent(new Event("change", { bubbles: true }))
  })

  await window.click("Start typing")
  await window.settle()
  await window.click("Message")
  await window.settle()
  await window.call("Input.insertText", { text: message })
  await window.settle()
  await window.click("Confirm")
  await window.settle()
}

// The portrait that's in hand, as it's saved.
export function saved_sheet(window) {
  return window.run(() => {
    const stored = ending =>
      JSON.parse(Object.entries(localStorage).find(([key]) => key.endsWith(ending))[1])
    return stored(`portrait/${stored("portraits").recent[0]}`)
  })
}

export const words_in = row => row.text.split(" ").filter(word => word)

// The rows, counted from 0, that have plenty of picture and no words.
export async function free_rows(window) {
  const { rows } = await saved_sheet(window)
  return [...rows.keys()].filter(at =>
    !rows[at].fixed && !rows[at].text.trim() && /^0*[1-9]{30}/.test(rows[at].shades))
}

export async function go_to_row(window, row) {
  const now = await window.run(() => document.querySelector(".desk h2").textContent.slice(4) - 1)
  const key = row > now ? "PageDown" : "PageUp"
  await Promise.all(Array.from({ length: Math.abs(row - now) }, () => window.press(key)))
  await window.press("Home")
}

// Whether the page says that a change was refused. This then dismisses that.
export async function says_refused(window) {
  const is_refused = /was refused|would move your message/.test(await window.text())
  if (is_refused) await window.click("OK")
  return is_refused
}
