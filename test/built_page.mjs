#!/usr/bin/env node
// Covers what a page test can't time, hear or bring about.
import assert from 'node:assert/strict'
import { setTimeout as sleep } from 'node:timers/promises'
import {
  choose, click, open, readMix, run, runChecks, savedSongs, shows, until, writeSong,
} from './support/page.mjs'

async function firstStepsWithAnEditMidway() {
  await open({ warm_up: 300, rounds: [{ run: 60, walk: 90, repeats: 8 }], cool_down: 180 })
  await click('Save the mix')
  await until('it has begun', () => run(`document.querySelector('progress')?.value > 0`))
  await run(`Object.assign([...document.querySelectorAll('label')]
    .find(it => it.textContent.includes('Warm-up')).control, { value: '1:00' })
    .dispatchEvent(new Event('change', { bubbles: true }))`)
  assert.equal(await run(`JSON.parse(localStorage.plan).workout.warm_up`), 60)
  assert(await shows('progress'))
  const { seconds, called } = await readMix()
  assert.deepEqual([seconds, called[1]], [28 * 60 + 2, 300])
}

// Deletes a file as a browser does, without a word to the page.
const loseFile = key => run(`(async () => {
  const done = request => new Promise(resolve => request.onsuccess = () => resolve(request.result))
  for (const { name } of await indexedDB.databases()) {
    const database = await done(indexedDB.open(name))
    for (const store of database.objectStoreNames) {
      await done(database.transaction(store, 'readwrite').objectStore(store).delete('song/${key}'))
    }
    database.close()
  }
})()`)

async function aSuggestionAfterAFileIsLostUnnoticed() {
  await open({ warm_up: 20, rounds: [{ run: 30, walk: 20 }], cool_down: 0 })
  await choose('.drop-zone', [writeSong('A', 50, 1), writeSong('B', 40, 1), writeSong('C', 30, 1)])
  await until('the files are added', async () => (await savedSongs()).length > 0)
  await sleep(500)
  await loseFile((await savedSongs())[2].file)
  assert(!(await shows('.no-file')))
  await click('Suggest a fit')
  await sleep(100)
  await until('it has suggested', async () => !(await shows('[aria-busy=true]')))
  assert(await shows('.song.spare .no-file'), 'C should be a spare that says "No file"')
}

async function eachButtonPlaysItsCall() {
  await run(`window.played = []; const { start } = AudioBufferSourceNode.prototype
    AudioBufferSourceNode.prototype.start = function () {
      const tenth = this.buffer.getChannelData(0).slice(1000, 5411)
      const cycles = tenth.filter((it, at) => tenth[at - 1] < 0 && it >= 0).length
      played.push([10 * cycles, this.buffer.duration])
      start.call(this)
    }`)
  for (const call of ['Run', 'Walk', 'Turn', 'Home']) await click(`Hear the ${call} call`)
  assert.deepEqual(await run('played'), [[880, 1], [440, 1], [1320, 3], [660, 2]])
}

await runChecks([firstStepsWithAnEditMidway, aSuggestionAfterAFileIsLostUnnoticed, eachButtonPlaysItsCall])
