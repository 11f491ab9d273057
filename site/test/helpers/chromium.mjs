// Serves a built site on the loopback address, and opens it in Chromium. A page test can't do this,
// since it has no way to run a script of its own in the page.
import { spawn } from "node:child_process"
import { once } from "node:events"
import { mkdtemp, readFile, rm } from "node:fs/promises"
import { createServer } from "node:http"
import { tmpdir } from "node:os"
import { extname, join } from "node:path"

const contentTypes = { ".html": "text/html", ".js": "text/javascript" }

async function serve(folder) {
  const server = createServer(async (request, response) => {
    const { pathname } = new URL(request.url, "http://site")
    if (pathname === "/elsewhere") return response.end("Another page")
    const file = join(folder, pathname === "/" ? "index.html" : pathname)
    const body = await readFile(file).catch(() => null)
    response.writeHead(body ? 200 : 404, { "content-type": contentTypes[extname(file)] ?? "" })
    response.end(body)
  })

  await once(server.listen(0, "127.0.0.1"), "listening")
  return server
}

// Speaks the DevTools protocol, in which each message is JSON that ends with a zero byte.
function connect(chromium) {
  const [, , , commands, replies] = chromium.stdio
  const waiting = new Map()
  let lastId = 0
  let unread = ""

  replies.setEncoding("utf8").on("data", text => {
    const messages = (unread + text).split("\0")
    unread = messages.pop()
    for (const { id, result, error } of messages.map(message => JSON.parse(message))) {
      if (error) waiting.get(id).reject(new Error(error.message))
      else waiting.get(id)?.resolve(result)
    }
  })

  chromium.on("exit", () => waiting.forEach(call => call.reject(new Error("Chromium stopped"))))

  return (method, params, sessionId) =>
    new Promise((resolve, reject) => {
      waiting.set(++lastId, { resolve, reject })
      commands.write(JSON.stringify({ id: lastId, method, params, sessionId }) + "\0")
    })
}

export async function launch(folder) {
  const server = await serve(folder)
  const profile = await mkdtemp(join(tmpdir(), "play-back-the-tune-"))
  const flags = ["--headless", "--remote-debugging-pipe", `--user-data-dir=${profile}`]
  if (process.env.STET_NO_BROWSER_SANDBOX) flags.push("--no-sandbox")
  const program = process.env.CHROME_PATH ?? process.env.CHROME ?? "chromium"
  const chromium = spawn(program, flags, { stdio: ["ignore", "ignore", "ignore", "pipe", "pipe"] })
  const exit = once(chromium, "exit")
  const send = connect(chromium)

  // Opens the site with empty storage, and runs `prepare` there before any of the site's scripts.
  // The function that it returns calls a function in that page, and gives back the result.
  async function open(prepare) {
    const { browserContextId } = await send("Target.createBrowserContext")
    const { targetId } = await send("Target.createTarget", { url: "about:blank", browserContextId })
    const { sessionId } = await send("Target.attachToTarget", { targetId, flatten: true })
    await send("Page.enable", {}, sessionId)
    await send("Page.addScriptToEvaluateOnNewDocument", { source: prepare }, sessionId)
    await send("Page.navigate", { url: `http://127.0.0.1:${server.address().port}/` }, sessionId)

    return async (code, ...args) => {
      const expression = `(${code})(...${JSON.stringify(args)})`
      const options = { expression, awaitPromise: true, returnByValue: true }
      const { result, exceptionDetails } = await send("Runtime.evaluate", options, sessionId)
      if (exceptionDetails) throw new Error(exceptionDetails.exception.description)
      return result.value
    }
  }

  async function close() {
    send("Browser.close").catch(() => {})
    await exit
    server.close()
    await rm(profile, { recursive: true, force: true, maxRetries: 10 })
  }

  return { open, close }
}
