#!/usr/bin/env node
// Checks what can be read with forced colors, as in Windows' contrast themes. A scene's tab can't
// turn those on or read a pixel, so this opens the built server's pages in Chromium.
import assert from "node:assert/strict"
import { spawn } from "node:child_process"
import { setTimeout as sleep } from "node:timers/promises"
import { openTab } from "./chromium.mjs"

const { PROGRAM, PORT, URL: site } = process.env
const password = "a-password"
setTimeout(() => assert.fail("This took over five minutes."), 300_000).unref()

async function until(what, condition) {
  for (let tries = 0; tries < 300; tries++) {
    const found = await (async () => condition())().catch(() => false)
    if (found) return found
    await sleep(100)
  }
  assert.fail(`Gave up waiting for ${what}.`)
}

// The server prints the mail that it would send.
const env = { PORT, SMTP: "log", ADMIN_EMAIL: "admin@example.com", ADMIN_PASSWORD: password }
const server = spawn(PROGRAM, { env })
process.on("exit", () => server.kill("SIGKILL"))
let printed = ""
for (const stream of [server.stdout, server.stderr]) stream.on("data", text => printed += text)
await until("the server", async () => (await fetch(`${site}/healthz`)).ok)

async function post(name, args, cookies = []) {
  const headers = { "content-type": "application/json", cookie: cookies.join("; "), origin: site }
  const reply = await fetch(`${site}/_calls/${name}`, { method: "POST", headers, body: JSON.stringify(args) })
  if (!reply.ok) assert.fail(`${name}: ${await reply.text()}`)
  return reply
}

async function signIn(email) {
  const reply = await post("account/sign_in", { email, password })
  const cookies = reply.headers.getSetCookie().map(it => it.split(";")[0])
  return { cookies, call: async (name, args) => (await post(name, args, cookies)).json() }
}

const tab = await openTab()

// This leaves the last page first, since one that's open reloads itself when its user changes.
async function visit(user, path, selector) {
  await tab.send("Page.navigate", { url: "about:blank" })
  await until("a blank page", () => tab.run(() => location.href === "about:blank"))
  for (const cookie of user.cookies) {
    const [, name, value] = cookie.match(/(.*?)=(.*)/)
    await tab.send("Network.setCookie", { name, value, url: site, secure: name.startsWith("__") })
  }

  await tab.send("Page.navigate", { url: site + path })
  await until(selector, () => tab.run(it => document.querySelector(it) !== null, selector))
}

// The page's script may not have come yet, so this presses until something shows that it worked.
const press = (selector, outcome) => until(outcome, () => tab.run((selector, outcome) => {
  if (document.querySelector(outcome)) return true
  document.querySelector(selector).click()
}, selector, outcome))

// Runs in the page. For each piece of text in `selector`, it gives its color and the commonest one
// in the picture behind it. For each match, it gives the color just inside its top right corner.
async function readColors(selector, png) {
  const picture = await createImageBitmap(new Blob([Uint8Array.from(atob(png), it => it.charCodeAt())]))
  const pen = new OffscreenCanvas(picture.width, picture.height).getContext("2d")
  pen.drawImage(picture, 0, 0)
  const commonest = ({ x, y, width, height }) => {
    const { data } = pen.getImageData(x, y, width, height)
    const counts = new Map()
    for (let at = 0; at < data.length; at += 4) {
      const color = data.slice(at, at + 3).join()
      counts.set(color, (counts.get(color) ?? 0) + 1)
    }
    return [...counts].sort((a, b) => b[1] - a[1])[0][0].split(",").map(Number)
  }

  const asNumbers = color => {
    const swatch = new OffscreenCanvas(1, 1).getContext("2d")
    swatch.fillStyle = color
    swatch.fillRect(0, 0, 1, 1)
    return [...swatch.getImageData(0, 0, 1, 1).data.slice(0, 3)]
  }

  return [...document.querySelectorAll(selector)].map(match => {
    const texts = []
    const walker = document.createTreeWalker(match, NodeFilter.SHOW_TEXT)
    while (walker.nextNode()) {
      const { currentNode: node, currentNode: { parentElement: parent } } = walker
      const range = new Range()
      range.selectNode(node)
      const [box] = range.getClientRects()
      if (!node.data.trim() || !box?.width || !parent.checkVisibility()) continue
      if (parent.closest(":disabled, [aria-disabled=true], .sr-only")) continue
      texts.push({ text: node.data, ink: asNumbers(getComputedStyle(parent).color), paper: commonest(box) })
    }

    const { right, top } = match.getBoundingClientRect()
    return { texts, fill: commonest({ x: right - 12, y: top + 6, width: 4, height: 4 }) }
  })
}

// Things fade in, so this waits until two pictures in a row are the same, and nothing is moving.
async function look(selector) {
  let latest
  await until("a still page", async () => {
    const earlier = latest
    latest = (await tab.send("Page.captureScreenshot")).data
    return latest === earlier
      && tab.run(() => document.getAnimations().every(it => it.playState !== "running"))
  })
  return tab.run(readColors, selector, latest)
}

// WCAG's ratio, from 1 to 21. It asks for 4.5 for text, and 3 for the state of a control.
function contrast(...colors) {
  const linear = part => part <= 10 ? part / 3294.6 : ((part / 255 + 0.055) / 1.055) ** 2.4
  const [dark, light] = colors.map(color => color.map(linear))
    .map(([r, g, b]) => 0.2126 * r + 0.7152 * g + 0.0722 * b + 0.05)
    .sort((a, b) => a - b)
  return light / dark
}

const faults = []

function expectReadable(where, texts) {
  assert.ok(texts.length > 0, `${where} has no text.`)
  for (const { text, ink, paper } of texts) {
    if (contrast(ink, paper) < 4.5) faults.push(`${where}: "${text}" is ${ink} on ${paper}`)
  }
}

// Meg has Classic as A and Gradual as B.
const staff = await signIn("admin@example.com")
const buyer_id = await staff.call("buyers/add", { name: "Meg", email: "meg@example.com" })
for (const [title, entry_price, monthly_charge, fee_per_year, fee_cap] of [
  ["Classic", 600_000, 600, 5, 30],
  ["Gradual", 650_000, 700, 3, 36],
]) {
  const terms = { entry_price, monthly_charge, fee_per_year, fee_cap }
  await staff.call("preparing/draft", { buyer_id, details: { title, home: "Villa 12", terms } })
  await staff.call("preparing/send", { seen: (await staff.call("preparing/folder", { buyer_id })).drafts[0] })
}

const [, code] = await until("Meg's link", () => printed.match(/http\S+#([\w.-]+)/))
await post("reset/set_password", { code, password })
const meg = await signIn("meg@example.com")
await meg.call("stays/save", { year: 6, note: "My hip" })
await meg.call("relatives/invite", { name: "Rae", email: "rae@example.com" })

// The window is tall enough that nothing scrolls.
await tab.send("Emulation.setDeviceMetricsOverride", {
  width: 1280, height: 4000, deviceScaleFactor: 1, mobile: false,
})

for (const theme of ["light", "dark"]) {
  await tab.send("Emulation.setEmulatedMedia", {
    features: [{ name: "forced-colors", value: "active" }, { name: "prefers-color-scheme", value: theme }],
  })
  await visit(meg, `/offers/${buyer_id}`, ".stays li")
  for (const [year, chosen, words] of [
    [6, 0, "Cheapest in years 1 to 8 B Gradual"],
    [9, 1, "Cheapest in years 9 to 40 A Classic"],
  ]) {
    const box = `.stretch:nth-child(${chosen + 1})`
    await press(box, `${box}[aria-pressed=true]`)
    const boxes = await look(".stretch"), where = `${theme}, year ${year}`
    assert.equal(boxes[chosen].texts.map(it => it.text).join(" "), words)
    expectReadable(where, boxes.flatMap(it => it.texts))
    if (contrast(boxes[0].fill, boxes[1].fill) < 3) faults.push(`${where}: the chosen box doesn't stand out`)
  }

  // All the text of every screen has to be readable too.
  const read = async (name, selector = "body") =>
    expectReadable(`${theme}, ${name}`, (await look(selector)).flatMap(it => it.texts))

  await read("the charts")
  await press("[role=tab]:nth-child(2)", ".year-table")
  await tab.run(() => { document.querySelector(".year-table").style.maxHeight = "none" })
  await read("a table")
  await press(".offer footer button", "dialog[open]")
  await read("accepting", "dialog[open]")

  for (const [user, paths] of [
    [meg, ["/family", "/account", "/forgot-password"]],
    [staff, ["/", "/people", `/buyers/${buyer_id}`, `/buyers/${buyer_id}/new`]],
  ]) {
    for (const path of paths) {
      await visit(user, path, path === "/" ? ".row-link" : "h1")
      await read(path)
    }
  }
}

await tab.close()
console.log(faults.join("\n") || "Everything can be read.")
process.exit(faults.length > 0 ? 1 : 0)
