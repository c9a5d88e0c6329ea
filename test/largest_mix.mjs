#!/usr/bin/env node
// Drives the built page in Chromium, on a real clock: 60 files, one of which lasts 60:00, and a mix
// of 75:00. It also covers what a page test can't time or hear.
import assert from 'node:assert/strict'
import { spawn } from 'node:child_process'
import { once } from 'node:events'
import fs from 'node:fs'
import http from 'node:http'
import os from 'node:os'
import path from 'node:path'
import { setTimeout as sleep } from 'node:timers/promises'

const rate = 44100
const folder = fs.mkdtempSync(path.join(os.tmpdir(), 'largest-mix-'))
const { bavail, bsize } = fs.statfsSync(folder)
if (bavail * bsize < 5e9) {
  fs.rmdirSync(folder)
  fs.writeFileSync(process.env.SKIP_FILE, 'it needs 5 GB of free disk')
  process.exit(0)
}

const types = { '.html': 'text/html', '.js': 'text/javascript', '.css': 'text/css' }

const server = http.createServer((request, response) => {
  const file = path.join(process.env.SITE, request.url === '/' ? 'index.html' : request.url)
  if (!fs.existsSync(file)) return response.writeHead(404).end()
  response.writeHead(200, { 'content-type': types[path.extname(file)] ?? 'text/plain' })
  response.end(fs.readFileSync(file))
})
await once(server.listen(0, '127.0.0.1'), 'listening')

const chromium = spawn(
  process.env.CHROME_PATH ?? process.env.CHROME ?? 'chromium',
  ['--headless', '--no-sandbox', '--remote-debugging-pipe', `--user-data-dir=${folder}/profile`],
  { stdio: ['ignore', 'ignore', 'ignore', 'pipe', 'pipe'] },
)
const watchdog = setTimeout(() => chromium.kill(), 600_000)
const closed = once(chromium, 'close')

const waiting = new Map()
let unread = '', lastId = 0, sessionId
chromium.stdio[4].on('data', chunk => {
  const messages = (unread + chunk).split('\0')
  unread = messages.pop()
  for (const message of messages.map(text => JSON.parse(text))) waiting.get(message.id)?.(message)
})

async function send(method, params = {}) {
  const answer = new Promise(resolve => waiting.set(++lastId, resolve))
  chromium.stdio[3].write(JSON.stringify({ id: lastId, method, params, sessionId }) + '\0')
  const { result, error } = await Promise.race([answer, closed.then(() => ({ error: 'closed' }))])
  assert(!error && !result.exceptionDetails, JSON.stringify(error ?? result))
  return result
}

const run = async expression =>
  (await send('Runtime.evaluate', { expression, returnByValue: true, userGesture: true, awaitPromise: true }))
    .result.value
const click = label => run(`[...document.querySelectorAll('button')]
  .find(it => (it.ariaLabel ?? it.textContent.trim()) === '${label}').click()`)
const shows = selector => run(`document.querySelector('${selector}') !== null`)
const savedSongs = () => run(`JSON.parse(localStorage.plan).songs`)

async function until(what, condition) {
  const started = Date.now()
  while (!(await condition())) {
    assert(Date.now() - started < 240_000, `still waiting until ${what}`)
    await sleep(50)
  }
  if (Date.now() - started > 1000) console.log(`${Date.now() - started} ms until ${what}`)
}

async function open(workout) {
  const plan = { workout, paces: { run: 450, walk: 720 }, leeway: 0, songs: [] }
  await run(`localStorage.plan = '${JSON.stringify(plan)}'; document.body.className = 'stale'`)
  await send('Page.reload')
  await until('the page is open', () => shows('body:not(.stale) #save-mix'))
}

async function choose(within, files) {
  const expression = `document.querySelector('${within} input[type=file]')`
  const { result } = await send('Runtime.evaluate', { expression })
  await send('DOM.setFileInputFiles', { objectId: result.objectId, files })
}

// A stereo file that stays at one level.
function writeSong(title, seconds, level, perSecond = rate) {
  const samples = Buffer.from(new Int16Array(2 * seconds * perSecond).fill(level).buffer)
  const words = [16, 0x2_0001, perSecond, 4 * perSecond, 0x10_0004]
  const le32 = numbers => Buffer.from(new Uint32Array(numbers).buffer)
  const file = path.join(folder, `${title}.wav`)
  const header = ['RIFF', le32([36 + samples.length]), 'WAVEfmt ', le32(words), 'data', le32([samples.length])]
  for (const piece of [...header, samples]) fs.appendFileSync(file, piece)
  return file
}

// Gives the download's length in seconds, the seconds that have a call, and each second's level.
async function readMix() {
  const file = path.join(folder, 'Run walk mix.wav')
  await until('the mix is downloaded', () => fs.existsSync(file))
  const bytes = fs.readFileSync(file)
  fs.rmSync(file)
  assert.equal(bytes.readUInt32LE(40), bytes.length - 44)
  const seconds = (bytes.length - 44) / 4 / rate, called = [], levels = []
  for (let second = 0; second < seconds; second++) {
    const at = frame => bytes.readInt16LE(44 + 4 * (second * rate + frame))
    const samples = Array.from({ length: 400 }, (_, step) => at(1000 + 101 * step))
    if (Math.max(...samples) - Math.min(...samples) > 10_000) called.push(second)
    levels.push(at(rate / 2))
  }
  return { seconds, called, levels }
}

async function theLargestMix() {
  await open({ warm_up: 900, rounds: [{ run: 3598, walk: 0 }], cool_down: 0 })
  const lengths = [...Array(58).fill(15), 30, 3600]
  const level = at => 100 * (at + 1)
  await choose('.drop-zone', lengths.map((seconds, at) => writeSong(`Song ${at}`, seconds, level(at))))
  await until('the files are added', async () => (await savedSongs()).length > 0)
  assert.deepEqual((await savedSongs()).map(song => song.length), lengths)

  await run(`window.longest = 0; new PerformanceObserver(tasks => {
    for (const task of tasks.getEntries()) longest = Math.max(longest, task.duration)
  }).observe({ type: 'longtask' })`)
  await click('Save the mix')
  const { seconds, called, levels } = await readMix()
  console.log(`the page was held up for ${await run('longest')} ms at most`)

  // Walking 1.25 km and running 7.996, she's halfway 1,518 seconds into the run.
  assert.equal(seconds, 4500)
  assert.deepEqual(called, [0, 900, 2418, 2419, 2420, 4498, 4499])
  const wanted = lengths.flatMap((length, at) => Array(length).fill(level(at)))
  assert.deepEqual(wanted.filter((it, at) => !called.includes(at) && levels[at] !== it), [])
}

async function aSongThatIsRemovedWhileItsFileIsRead() {
  await click('Song 59')
  await until('its editor is open', () => shows('#song-editor'))
  await choose('#song-editor', [path.join(folder, 'Song 59.wav')])
  await click('Remove Song 59')
  await run(`for (const [id, text] of [['new-title', 'Typed'], ['new-length', '0:30']]) {
    Object.assign(document.getElementById(id), { value: text })
      .dispatchEvent(new Event('input', { bubbles: true }))
  }`)
  await click('Add song')
  await until('she is told', () => run(`document.body.innerText.includes('Its song has been removed.')`))
  const { id, title, length, file } = (await savedSongs()).at(-1)
  assert.deepEqual([id, title, length, file], [60, 'Typed', 30, undefined])
}

async function aFileThatLastsForHours() {
  await choose('.drop-zone', [writeSong('Podcast', 4 * 3600, 0, 3000)])
  await until('it is refused', () => shows('.refused'))
  const refusal = await run(`document.querySelector('.refused').innerText`)
  assert.equal(refusal, "Podcast.wav wasn't added. It's longer than 60:00.")
}

async function firstStepsWithAnEditMidway() {
  await open({ warm_up: 300, rounds: [{ run: 60, walk: 90, repeats: 8 }], cool_down: 180 })
  await click('Save the mix')
  await until('it has begun', () => run(`document.querySelector('progress')?.value > 0`))
  await run(`Object.assign([...document.querySelectorAll('label')]
    .find(it => it.textContent.includes('Warm-up')).control, { value: '1:00' })
    .dispatchEvent(new Event('change', { bubbles: true }))`)
  assert.equal(await run(`JSON.parse(localStorage.plan).workout.warm_up`), 60)
  assert(await shows('progress'))
  const { seconds, called } = await readMix()
  assert.deepEqual([seconds, called[1]], [28 * 60 + 2, 300])
}

// Deletes a file as a browser does, without a word to the page.
const loseFile = key => run(`(async () => {
  const done = request => new Promise(resolve => request.onsuccess = () => resolve(request.result))
  for (const { name } of await indexedDB.databases()) {
    const database = await done(indexedDB.open(name))
    for (const store of database.objectStoreNames) {
      await done(database.transaction(store, 'readwrite').objectStore(store).delete('song/${key}'))
    }
    database.close()
  }
})()`)

async function aSuggestionAfterAFileIsLostUnnoticed() {
  await open({ warm_up: 20, rounds: [{ run: 30, walk: 20 }], cool_down: 0 })
  await choose('.drop-zone', [writeSong('A', 50, 1), writeSong('B', 40, 1), writeSong('C', 30, 1)])
  await until('the files are added', async () => (await savedSongs()).length > 0)
  await sleep(500)
  await loseFile((await savedSongs())[2].file)
  assert(!(await shows('.no-file')))
  await click('Suggest a fit')
  await sleep(100)
  await until('it has suggested', async () => !(await shows('[aria-busy=true]')))
  assert(await shows('.song.spare .no-file'), 'C should be a spare that says "No file"')
}

async function eachButtonPlaysItsCall() {
  await run(`window.played = []; const { start } = AudioBufferSourceNode.prototype
    AudioBufferSourceNode.prototype.start = function () {
      const tenth = this.buffer.getChannelData(0).slice(1000, 5411)
      const cycles = tenth.filter((it, at) => tenth[at - 1] < 0 && it >= 0).length
      played.push([10 * cycles, this.buffer.duration])
      start.call(this)
    }`)
  for (const call of ['Run', 'Walk', 'Turn', 'Home']) await click(`Hear the ${call} call`)
  assert.deepEqual(await run('played'), [[880, 1], [440, 1], [1320, 3], [660, 2]])
}

try {
  await send('Browser.setDownloadBehavior', { behavior: 'allow', downloadPath: folder })
  const { targetId } = await send('Target.createTarget', { url: `http://127.0.0.1:${server.address().port}/` })
  sessionId = (await send('Target.attachToTarget', { targetId, flatten: true })).sessionId
  await until('the page is open', () => shows('#save-mix'))
  await theLargestMix()
  await aSongThatIsRemovedWhileItsFileIsRead()
  await aFileThatLastsForHours()
  await firstStepsWithAnEditMidway()
  await aSuggestionAfterAFileIsLostUnnoticed()
  await eachButtonPlaysItsCall()
} finally {
  sessionId = undefined
  await send('Browser.close').catch(() => {})
  await closed
  clearTimeout(watchdog)
  server.close()
  fs.rmSync(folder, { recursive: true, maxRetries: 5 })
}
