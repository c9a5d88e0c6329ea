#!/usr/bin/env node
// Gives the built page files that last for an hour or more, which are too large for a page test.
import assert from 'node:assert/strict'
import fs from 'node:fs'
import path from 'node:path'
import {
  choose, click, folder, open, run, runChecks, savedSongs, shows, until, writeSong,
} from './support/page.mjs'

const workout = { warm_up: 300, rounds: [], cool_down: 0 }
const tooLong = name => `${name} wasn't added. It's longer than 60:00.`
const refusals = () => run(`[...document.querySelectorAll('.refused li')].map(it => it.innerText)`)
const says = text => run(`document.body.innerText.includes(${JSON.stringify(text)})`)
const lengths = async () => (await savedSongs()).map(song => [song.title, song.length])

function write(name, ...pieces) {
  const file = path.join(folder, name)
  fs.writeFileSync(file, Buffer.concat(pieces))
  return file
}

// Silence in stereo at 64 kbit/s. Each frame has 1,152 samples.
function mp3(seconds) {
  const frame = Buffer.concat([Buffer.from([0xff, 0xfb, 0x50, 0x00]), Buffer.alloc(204)])
  return Buffer.alloc(frame.length * Math.ceil(seconds * 44100 / 1152), frame)
}

function withChecksum(bytes, width, polynomial) {
  let sum = 0
  for (const byte of bytes) {
    sum ^= byte << (width - 8)
    for (let bit = 0; bit < 8; bit++) sum = (sum << 1) ^ (sum >> (width - 1) ? polynomial : 0)
  }
  return width === 8 ? [...bytes, sum] : [...bytes, sum >> 8, sum & 0xff]
}

// Silence in mono at 8,000 Hz, of which hours fit in a megabyte. Each frame lasts a second.
function flac(seconds, stated = seconds) {
  const info = Buffer.alloc(34)
  info.writeUInt32BE(8000 * 0x1_0001)
  info.writeBigUInt64BE(8000n << 44n | 15n << 36n | BigInt(8000 * stated), 10)
  const frames = Array.from({ length: seconds }, (_, at) => {
    const header = [0xff, 0xf8, 0x74, 0x08, ...Buffer.from(String.fromCodePoint(at)), 0x1f, 0x3f]
    return withChecksum([...withChecksum(header, 8, 0x107), 0, 0, 0], 16, 0x1_8005)
  })
  return Buffer.concat([Buffer.from('fLaC\x80\0\0\x22', 'latin1'), info, Buffer.from(frames.flat())])
}

async function withinTenSeconds(what, condition) {
  const started = Date.now()
  await until(what, async () => {
    assert(Date.now() - started < 10_000, `it took over ten seconds until ${what}`)
    return condition()
  })
}

// Adds files to an empty playlist, which has to take at least one of them.
async function add(files) {
  await choose('.drop-zone', files)
  await until('the files are read', async () => (await savedSongs()).length > 0)
}

const book = write('Book.mp3', mp3(10 * 3600))

async function anAudiobookAmongHerSongs() {
  await open(workout)
  await choose('.drop-zone', [write('A.mp3', mp3(200)), book, write('B.mp3', mp3(180))])
  await withinTenSeconds('the book is refused', () => shows('.refused'))
  await until('the songs are added', async () => (await savedSongs()).length > 0)
  assert.deepEqual(await lengths(), [['A', 200], ['B', 180]])
  assert.deepEqual(await refusals(), [tooLong('Book.mp3')])

  const before = await savedSongs()
  await click('Dismiss the refused files')
  await click('A')
  await until('its editor is open', () => says('Replace its file'))
  await choose('#song-editor', [book])
  await withinTenSeconds('the editor refuses it', () => says(tooLong('Book.mp3')))
  assert.deepEqual(await savedSongs(), before)
  await click('Undo')
  assert.deepEqual(await savedSongs(), [])
}

async function anHourButNoMore() {
  await open(workout)
  await add([write('Hour.mp3', mp3(3600)), write('Over.mp3', mp3(3601))])
  assert.deepEqual(await lengths(), [['Hour', 3600]])
  assert.deepEqual(await refusals(), [tooLong('Over.mp3')])
}

async function filesThatHideOrMisstateTheirLength() {
  await open(workout)
  await add([
    write('Hidden.flac', flac(200, 0)),
    write('Understated.flac', flac(200, 20)),
    write('Overstated.flac', flac(200, 36_000)),
    write('Hidden and large.flac', flac(36_000, 0), Buffer.alloc(60_000_000)),
    write('Photos.zip', Buffer.alloc(60_000_001, 'PK')),
  ])
  assert.deepEqual(await lengths(), [['Hidden', 200], ['Understated', 200]])
  assert.deepEqual(await refusals(), [
    tooLong('Overstated.flac'),
    "Hidden and large.flac wasn't added. It doesn't say how long it is, and it's over 60 MB.",
    "Photos.zip wasn't added. This browser can't read it as music.",
  ])
}

// Decoding is what takes the time and the memory. This notes the size of each file that gets that far,
// and never answers, as if the file took for ever.
const stallDecoder = () => run(`window.decoded = []
  BaseAudioContext.prototype.decodeAudioData = bytes => new Promise(() => decoded.push(bytes.byteLength))`)

async function noFileThatSaysItLastsForHoursIsDecodedOrKeptWaiting() {
  const files = [62, 120, 480].flatMap(minutes => [
    write(`${minutes}.mp3`, mp3(60 * minutes)),
    write(`${minutes}.flac`, flac(60 * minutes)),
    write(`${minutes} with no extension`, flac(60 * minutes)),
    writeSong(`${minutes}`, 60 * minutes, 0, 3000),
  ])
  const wanted = files.map(file => tooLong(path.basename(file)))
  const song = write('Song.mp3', mp3(20))
  await open(workout)
  await add([song])
  await stallDecoder()
  await click('Song')
  await until('its editor is open', () => says('Replace its file'))
  for (const [at, file] of files.entries()) {
    await choose('#song-editor', [file])
    await withinTenSeconds(wanted[at], async () => {
      assert.deepEqual(await run('decoded'), [], `${path.basename(file)} was decoded`)
      return says(wanted[at])
    })
  }

  // Nor do they wait for a song that's still being read, whether it came with them or before them.
  await choose('.drop-zone', [song, ...files.slice(0, 6)])
  await choose('.drop-zone', files.slice(6))
  await withinTenSeconds('all are refused', async () => (await refusals()).length === files.length)
  assert.deepEqual(await refusals(), wanted)
  await until('the song is being read', () => run('decoded.length > 0'))
  assert.deepEqual(await run('decoded'), [fs.statSync(song).size])
}

await runChecks([
  noFileThatSaysItLastsForHoursIsDecodedOrKeptWaiting,
  anAudiobookAmongHerSongs,
  anHourButNoMore,
  filesThatHideOrMisstateTheirLength,
])
