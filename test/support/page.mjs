// Drives the built page, which is in the folder that SITE names, in Chromium on a real clock.
import assert from 'node:assert/strict'
import { spawn } from 'node:child_process'
import { once } from 'node:events'
import fs from 'node:fs'
import http from 'node:http'
import os from 'node:os'
import path from 'node:path'
import { setTimeout as sleep } from 'node:timers/promises'

const rate = 44100
const script = path.parse(process.argv[1]).name
export const folder = fs.mkdtempSync(path.join(os.tmpdir(), `${script}-`))

const types = { '.html': 'text/html', '.js': 'text/javascript', '.css': 'text/css' }

const server = http.createServer((request, response) => {
  const file = path.join(process.env.SITE, request.url === '/' ? 'index.html' : request.url)
  if (!fs.existsSync(file)) return response.writeHead(404).end()
  response.writeHead(200, { 'content-type': types[path.extname(file)] ?? 'text/plain' })
  response.end(fs.readFileSync(file))
})
await once(server.listen(0, '127.0.0.1'), 'listening')

const chromium = spawn(
  process.env.CHROME_PATH ?? process.env.CHROME ?? 'chromium',
  ['--headless', '--no-sandbox', '--remote-debugging-pipe', `--user-data-dir=${folder}/profile`],
  { stdio: ['ignore', 'ignore', 'ignore', 'pipe', 'pipe'] },
)
const watchdog = setTimeout(() => chromium.kill(), 600_000)
const closed = once(chromium, 'close')

const waiting = new Map()
let unread = '', lastId = 0, sessionId
chromium.stdio[4].on('data', chunk => {
  const messages = (unread + chunk).split('\0')
  unread = messages.pop()
  for (const message of messages.map(text => JSON.parse(text))) waiting.get(message.id)?.(message)
})

async function send(method, params = {}) {
  const answer = new Promise(resolve => waiting.set(++lastId, resolve))
  chromium.stdio[3].write(JSON.stringify({ id: lastId, method, params, sessionId }) + '\0')
  const { result, error } = await Promise.race([answer, closed.then(() => ({ error: 'closed' }))])
  assert(!error && !result.exceptionDetails, JSON.stringify(error ?? result))
  return result
}

export const run = async expression =>
  (await send('Runtime.evaluate', { expression, returnByValue: true, userGesture: true, awaitPromise: true }))
    .result.value
export const click = label => run(`[...document.querySelectorAll('button')]
  .find(it => (it.ariaLabel ?? it.textContent.trim()) === '${label}').click()`)
export const shows = selector => run(`document.querySelector('${selector}') !== null`)
export const savedSongs = () => run(`JSON.parse(localStorage.plan).songs`)

export async function until(what, condition) {
  const started = Date.now()
  while (!(await condition())) {
    assert(Date.now() - started < 240_000, `still waiting until ${what}`)
    await sleep(50)
  }
  if (Date.now() - started > 1000) console.log(`${Date.now() - started} ms until ${what}`)
}

export async function open(workout) {
  const plan = { workout, paces: { run: 450, walk: 720 }, leeway: 0, songs: [] }
  await run(`localStorage.plan = '${JSON.stringify(plan)}'; document.body.className = 'stale'`)
  await send('Page.reload')
  await until('the page is open', () => shows('body:not(.stale) #save-mix'))
}

export async function choose(within, files) {
  const expression = `document.querySelector('${within} input[type=file]')`
  const { result } = await send('Runtime.evaluate', { expression })
  await send('DOM.setFileInputFiles', { objectId: result.objectId, files })
}

// A stereo file that stays at one level.
export function writeSong(title, seconds, level, perSecond = rate) {
  const samples = Buffer.from(new Int16Array(2 * seconds * perSecond).fill(level).buffer)
  const words = [16, 0x2_0001, perSecond, 4 * perSecond, 0x10_0004]
  const le32 = numbers => Buffer.from(new Uint32Array(numbers).buffer)
  const file = path.join(folder, `${title}.wav`)
  const header = ['RIFF', le32([36 + samples.length]), 'WAVEfmt ', le32(words), 'data', le32([samples.length])]
  for (const piece of [...header, samples]) fs.appendFileSync(file, piece)
  return file
}

// Gives the download's length in seconds, the seconds that have a call, and each second's level.
export async function readMix() {
  const file = path.join(folder, 'Run walk mix.wav')
  await until('the mix is downloaded', () => fs.existsSync(file))
  const bytes = fs.readFileSync(file)
  fs.rmSync(file)
  assert.equal(bytes.readUInt32LE(40), bytes.length - 44)
  const seconds = (bytes.length - 44) / 4 / rate, called = [], levels = []
  for (let second = 0; second < seconds; second++) {
    const at = frame => bytes.readInt16LE(44 + 4 * (second * rate + frame))
    const samples = Array.from({ length: 400 }, (_, step) => at(1000 + 101 * step))
    if (Math.max(...samples) - Math.min(...samples) > 10_000) called.push(second)
    levels.push(at(rate / 2))
  }
  return { seconds, called, levels }
}

export async function runChecks(checks) {
  try {
    await send('Browser.setDownloadBehavior', { behavior: 'allow', downloadPath: folder })
    const { targetId } = await send('Target.createTarget', { url: `http://127.0.0.1:${server.address().port}/` })
    sessionId = (await send('Target.attachToTarget', { targetId, flatten: true })).sessionId
    await until('the page is open', () => shows('#save-mix'))
    for (const check of checks) await check()
  } finally {
    sessionId = undefined
    await send('Browser.close').catch(() => {})
    await closed
    clearTimeout(watchdog)
    server.close()
    fs.rmSync(folder, { recursive: true, maxRetries: 5 })
  }
}
