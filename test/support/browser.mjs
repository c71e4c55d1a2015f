// Serves the built site on the loopback address, and drives it in Chromium.
import { spawn, spawnSync } from 'node:child_process'
import { once } from 'node:events'
import { mkdtempSync, readFile, rmSync, writeFileSync } from 'node:fs'
import { createServer } from 'node:http'
import { tmpdir } from 'node:os'
import { extname, join } from 'node:path'
import { setTimeout as sleep } from 'node:timers/promises'

const { CHROME, CHROME_PATH, SITE, SKIP_FILE } = process.env
const program = [CHROME, CHROME_PATH, 'chromium', 'chromium-browser', 'google-chrome']
  .find(name => name && !spawnSync(name, ['--version']).error)
if (!program) {
  writeFileSync(SKIP_FILE, "Chromium wasn't found.")
  process.exit(0)
}

// While this is false, no worker can load its script.
export const connection = { isUp: true }

const types = { '.html': 'text/html', '.js': 'text/javascript', '.svg': 'image/svg+xml' }
const server = createServer((request, response) => {
  const path = request.url === '/' ? '/index.html' : request.url
  if (path.includes('worker') && !connection.isUp) return response.writeHead(503).end()
  readFile(join(SITE, path), (error, body) => {
    const headers = { 'content-type': types[extname(path)] ?? 'text/css', 'cache-control': 'no-store' }
    response.writeHead(error ? 404 : 200, headers).end(body)
  })
}).listen(0, '127.0.0.1')
await once(server, 'listening')

const profile = mkdtempSync(join(tmpdir(), 'tuba-'))
const chromium = spawn(
  program,
  ['--headless', '--no-sandbox', '--remote-debugging-pipe', `--user-data-dir=${profile}`],
  { stdio: ['ignore', 'ignore', 'ignore', 'pipe', 'pipe'] },
)

const waiting = []
let received = ''
chromium.stdio[4].setEncoding('utf8').on('data', text => {
  const messages = (received + text).split('\0')
  received = messages.pop()
  for (const reply of messages.map(message => JSON.parse(message))) waiting[reply.id]?.(reply)
})

function send(method, params, sessionId) {
  return new Promise((resolve, reject) => {
    const id = waiting.push(({ result, error }) => error ? reject(Error(error.message)) : resolve(result)) - 1
    chromium.stdio[3].write(JSON.stringify({ id, method, params, sessionId }) + '\0')
  })
}

// Runs the checks, and then closes the browser and the server.
export async function inChromium(checks) {
  const limit = setTimeout(() => { chromium.kill(); throw Error('The checks took too long.') }, 300_000)
  try {
    await checks()
  } finally {
    await new Promise(resolve => { chromium.on('close', resolve); send('Browser.close') })
    clearTimeout(limit)
    server.close()
    rmSync(profile, { recursive: true, force: true, maxRetries: 10 })
  }
}

// A browser with nothing saved.
export async function newBrowser() { return await send('Target.createBrowserContext') }

export async function openTab(browser) {
  const { targetId } = await send('Target.createTarget', { url: 'about:blank', ...browser })
  const { sessionId } = await send('Target.attachToTarget', { targetId, flatten: true })

  // Calls a function in the page, and gives what it returns.
  async function run(code, ...values) {
    const expression = `(${code})(...${JSON.stringify(values)})`
    const reply = await send('Runtime.evaluate', { expression, returnByValue: true }, sessionId)
    if (reply.exceptionDetails) throw Error(reply.result.description)
    return reply.result.value
  }

  const texts = selector => run(all => [...document.querySelectorAll(all)].map(it => it.textContent), selector)

  async function until(what, condition) {
    for (const end = Date.now() + 30_000; Date.now() < end; await sleep(20)) {
      if (await condition()) return
    }
    throw Error(`After 30 seconds, it still isn't true that ${what}.`)
  }

  return {
    texts,
    until,
    async visit(fragment) {
      await send('Page.navigate', { url: `http://127.0.0.1:${server.address().port}/#${fragment}` }, sessionId)
      await until('the page shows', async () => (await texts('#field')).length > 0)
    },
    // Clicks the control whose name begins so, and gives false if there's none.
    click: name => run(start => {
      const control = [...document.querySelectorAll('button:enabled, [role=button]')]
        .find(it => (it.ariaLabel ?? it.textContent).startsWith(start))
      return control?.dispatchEvent(new MouseEvent('click', { bubbles: true })) !== undefined
    }, name),
    letThink: () => until('it has stopped thinking', async () => !/thinking/i.test(await texts('main'))),
    close: () => send('Target.closeTarget', { targetId }),
  }
}

// A link to inning 1, with its ring in this column of row 6.
export function linkWithRing(column) {
  const chart = {
    squares: [[5, 3], [3, 2], [3, 4], [1, 1], [1, 5]],
    guides: [null, 0, 0, 1, 2],
    field: { fences: [], mascots: [] },
    tuba: 4,
    mark: [column - 1, 5],
  }
  return `puzzle=${Buffer.from(JSON.stringify({ title: `Ring ${column}`, chart })).toString('base64url')}`
}
