#!/usr/bin/env node
// Saves a mix of 75:00 from 60 files, one of which lasts 60:00. It needs 5 GB of free disk.
import assert from 'node:assert/strict'
import path from 'node:path'
import {
  choose, click, folder, open, readMix, run, runChecks, savedSongs, shows, until, writeSong,
} from '../test/support/page.mjs'

async function theLargestMix() {
  await open({ warm_up: 900, rounds: [{ run: 3598, walk: 0 }], cool_down: 0 })
  const lengths = [...Array(58).fill(15), 30, 3600]
  const level = at => 100 * (at + 1)
  await choose('.drop-zone', lengths.map((seconds, at) => writeSong(`Song ${at}`, seconds, level(at))))
  await until('the files are added', async () => (await savedSongs()).length > 0)
  assert.deepEqual((await savedSongs()).map(song => song.length), lengths)

  await run(`window.longest = 0; new PerformanceObserver(tasks => {
    for (const task of tasks.getEntries()) longest = Math.max(longest, task.duration)
  }).observe({ type: 'longtask' })`)
  await click('Save the mix')
  const { seconds, called, levels } = await readMix()
  console.log(`the page was held up for ${await run('longest')} ms at most`)

  // Walking 1.25 km and running 7.996, she's halfway 1,518 seconds into the run.
  assert.equal(seconds, 4500)
  assert.deepEqual(called, [0, 900, 2418, 2419, 2420, 4498, 4499])
  const wanted = lengths.flatMap((length, at) => Array(length).fill(level(at)))
  assert.deepEqual(wanted.filter((it, at) => !called.includes(at) && levels[at] !== it), [])
}

async function aSongThatIsRemovedWhileItsFileIsRead() {
  await click('Song 59')
  await until('its editor is open', () => shows('#song-editor'))
  await choose('#song-editor', [path.join(folder, 'Song 59.wav')])
  await click('Remove Song 59')
  await run(`for (const [id, text] of [['new-title', 'Typed'], ['new-length', '0:30']]) {
    Object.assign(document.getElementById(id), { value: text })
      .dispatchEvent(new Event('input', { bubbles: true }))
  }`)
  await click('Add song')
  await until('she is told', () => run(`document.body.innerText.includes('Its song has been removed.')`))
  const { id, title, length, file } = (await savedSongs()).at(-1)
  assert.deepEqual([id, title, length, file], [60, 'Typed', 30, undefined])
}

await runChecks([theLargestMix, aSongThatIsRemovedWhileItsFileIsRead])
