#!/usr/bin/env node
// Gives the built page files that last for an hour or more, which are too large for a page test.
import assert from 'node:assert/strict'
import fs from 'node:fs'
import path from 'node:path'
import { choose, click, folder, open, run, runChecks, savedSongs, shows, until } from './support/page.mjs'

const workout = { warm_up: 300, rounds: [], cool_down: 0 }
const tooLong = name => `${name} wasn't added. It's longer than 60:00.`
const refusals = () => run(`[...document.querySelectorAll('.refused li')].map(it => it.innerText)`)
const says = text => run(`document.body.innerText.includes(${JSON.stringify(text)})`)
const lengths = async () => (await savedSongs()).map(song => [song.title, song.length])

function write(name, ...pieces) {
  const file = path.join(folder, name)
  fs.writeFileSync(file, Buffer.concat(pieces))
  return file
}

// Silence in stereo at 64 kbit/s. Each frame has 1,152 samples.
function mp3(seconds) {
  const frame = Buffer.concat([Buffer.from([0xff, 0xfb, 0x50, 0x00]), Buffer.alloc(204)])
  return Buffer.alloc(frame.length * Math.ceil(seconds * 44100 / 1152), frame)
}

async function withinTenSeconds(what, condition) {
  const started = Date.now()
  await until(what, async () => {
    assert(Date.now() - started < 10_000, `it took over ten seconds until ${what}`)
    return condition()
  })
}

async function add(files) {
  await choose('.drop-zone', files)
  await until('the files are read', async () => !(await shows('.reading')))
}

const book = write('Book.mp3', mp3(10 * 3600))

async function anAudiobookAmongHerSongs() {
  await open(workout)
  await choose('.drop-zone', [write('A.mp3', mp3(200)), book, write('B.mp3', mp3(180))])
  await withinTenSeconds('the book is refused', () => shows('.refused'))
  await until('the songs are added', async () => (await savedSongs()).length > 0)
  assert.deepEqual(await lengths(), [['A', 200], ['B', 180]])
  assert.deepEqual(await refusals(), [tooLong('Book.mp3')])

  const before = await savedSongs()
  await click('Dismiss the refused files')
  await click('A')
  await until('its editor is open', () => says('Replace its file'))
  await choose('#song-editor', [book])
  await withinTenSeconds('the editor refuses it', () => says(tooLong('Book.mp3')))
  assert.deepEqual(await savedSongs(), before)
  await click('Undo')
  assert.deepEqual(await savedSongs(), [])
}

async function anHourButNoMore() {
  await open(workout)
  await add([write('Hour.mp3', mp3(3600)), write('Over.mp3', mp3(3601))])
  assert.deepEqual(await lengths(), [['Hour', 3600]])
  assert.deepEqual(await refusals(), [tooLong('Over.mp3')])
}

await runChecks([anAudiobookAmongHerSongs, anHourButNoMore])
