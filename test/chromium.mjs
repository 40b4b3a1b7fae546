// Drives one tab of Chromium by its DevTools protocol, for what a scene's tab can't do.
import { spawn } from "node:child_process"
import { once } from "node:events"

export async function openTab() {
  const flags = ["--headless", "--remote-debugging-pipe", `--user-data-dir=${process.cwd()}/profile`]
  if (process.env.STET_NO_BROWSER_SANDBOX) flags.push("--no-sandbox")
  const program = process.env.CHROME ?? process.env.CHROME_PATH ?? "chromium"
  const browser = spawn(program, flags, { stdio: ["ignore", "ignore", "ignore", "pipe", "pipe"] })
  process.on("exit", () => browser.kill())
  await once(browser, "spawn")

  // Each message is JSON, and ends with a zero byte.
  const waiting = new Map()
  let unread = "", lastId = 0, sessionId
  browser.stdio[4].setEncoding("utf8").on("data", chunk => {
    const messages = (unread + chunk).split("\0")
    unread = messages.pop()
    for (const message of messages.map(it => JSON.parse(it))) waiting.get(message.id)?.(message)
  })

  async function send(method, params = {}) {
    const id = ++lastId
    browser.stdio[3].write(JSON.stringify({ id, sessionId, method, params }) + "\0")
    const { result, error } = await new Promise(resolve => waiting.set(id, resolve))
    if (error) throw new Error(`${method}: ${error.message}`)
    return result
  }

  // Runs a function in the page. It can't use any of this script's names.
  async function run(code, ...args) {
    const expression = `(${code})(...${JSON.stringify(args)})`
    const { result, exceptionDetails } =
      await send("Runtime.evaluate", { expression, awaitPromise: true, returnByValue: true })
    if (exceptionDetails) throw new Error(exceptionDetails.exception.description)
    return result.value
  }

  async function close() {
    browser.kill()
    await once(browser, "exit")
  }

  const { targetId } = await send("Target.createTarget", { url: "about:blank" })
  sessionId = (await send("Target.attachToTarget", { targetId, flatten: true })).sessionId
  return { send, run, close }
}
