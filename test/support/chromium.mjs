// Starts Chromium and serves it the built page. The scripts reach it through game.mjs.
import { spawn } from "node:child_process"
import { once } from "node:events"
import { mkdtempSync, readFile, rmSync, writeFileSync } from "node:fs"
import { createServer } from "node:http"
import { tmpdir } from "node:os"
import { extname, join } from "node:path"

function serveSite(request, response) {
  const path = request.url === "/" ? "/index.html" : request.url
  const type = { ".html": "text/html", ".js": "text/javascript" }[extname(path)] ?? "text/plain"
  readFile(join(process.env.SITE, path), (error, body) => {
    response.writeHead(error ? 404 : 200, { "content-type": type }).end(body)
  })
}

// Returns a function that sends a DevTools command to a new tab, and waits for its result.
async function openTab(chromium) {
  const waiting = []
  let unread = ""
  chromium.stdio[4].on("data", (chunk) => {
    const messages = (unread + chunk).split("\0")
    unread = messages.pop()
    for (const { id, result } of messages.map((text) => JSON.parse(text))) waiting[id - 1]?.(result)
  })
  const send = (method, params, sessionId) =>
    new Promise((resolve) => {
      const id = waiting.push(resolve)
      chromium.stdio[3].write(JSON.stringify({ id, method, params, sessionId }) + "\0")
    })
  const { targetId } = await send("Target.createTarget", { url: "about:blank" })
  const { sessionId } = await send("Target.attachToTarget", { targetId, flatten: true })
  return (method, params) => send(method, params, sessionId)
}

// Calls `visit` with a new tab and the page's address, and cleans up afterward.
export async function withChromium(visit) {
  const profile = mkdtempSync(join(tmpdir(), "dawn-"))
  const flags = ["--headless", "--no-sandbox", "--remote-debugging-pipe", "--disable-background-networking"]
  const chromium = spawn(process.env.CHROME_PATH ?? "chromium", [...flags, `--user-data-dir=${profile}`], {
    stdio: ["ignore", "ignore", "pipe", "pipe", "pipe"],
    signal: AbortSignal.timeout(180_000),
  })
  chromium.stderr.resume()
  const server = createServer(serveSite).listen(0, "127.0.0.1")
  try {
    await Promise.all([once(chromium, "spawn"), once(server, "listening")])
    await visit(await openTab(chromium), `http://127.0.0.1:${server.address().port}/`)
  } catch (error) {
    if (error.code !== "ENOENT") throw error
    writeFileSync(process.env.SKIP_FILE, "Chromium isn't installed.")
  } finally {
    // Chromium's helpers outlive it, and write to the profile. They share its standard error, so that
    // closes only when the last of them has gone.
    if (chromium.pid && chromium.kill()) await once(chromium, "close")
    server.close()
    rmSync(profile, { recursive: true, force: true })
  }
}
