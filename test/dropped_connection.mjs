#!/usr/bin/env node
// Searches whose workers can't load, which no page test can bring about.
import assert from 'node:assert/strict'
import { isDeepStrictEqual } from 'node:util'
import { connection, inChromium, linkWithRing, newBrowser, openTab } from './support/browser.mjs'

const noWorker = "The search couldn't start. Check your connection, and try again."

// A tab at the innings that has no worker yet, in a browser that has these puzzles saved.
async function withSaved(columns) {
  const browser = await newBrowser()
  connection.isUp = true
  for (const column of columns) {
    const link = await openTab(browser)
    await link.visit(linkWithRing(column))
    await link.until('the link has started', async () => (await link.texts('.par')).length > 0)
    await link.close()
  }

  const tab = await openTab(browser)
  await tab.visit('')
  return tab
}

async function expectPars(tab, control, pars) {
  assert(await tab.click(control))
  await tab.until(`it shows ${pars}`, async () => isDeepStrictEqual(await tab.texts('.par'), pars))
}

async function anotherSearchWorks() {
  const tab = await withSaved([8])
  connection.isUp = false
  await expectPars(tab, 'Make a puzzle', [noWorker])
  connection.isUp = true
  await expectPars(tab, 'My puzzles', ['Par 2', noWorker])
  await expectPars(tab, 'Close', [noWorker])
  await tab.click('Fence')
  await expectPars(tab, 'Column 1, row 1', ['Par 1'])
}

// Each of these makes a search, for a par, a link or a hint.
const searches = {
  editor: tab => tab.click('Make a puzzle'),
  list: tab => tab.click('My puzzles'),
  link: tab => tab.visit(linkWithRing(3)),
  async hint(tab) {
    for (const control of ['Inning 2', 'No. 3,', 'No. 3, up 1', 'No. 3, up 1', 'Hint']) {
      await tab.until(`${control} is pressed`, () => tab.click(control))
    }
  },
}

async function thinkingAlwaysEnds(first, second, [firstStarts, secondStarts]) {
  const tab = await withSaved([8, 9])
  for (const [search, starts] of [[first, firstStarts], [second, secondStarts]]) {
    connection.isUp = starts
    await tab.click('Close')
    await searches[search](tab)
    await tab.letThink()
  }

  await tab.close()
}

await inChromium(async () => {
  for (const first in searches) {
    for (const second in searches) {
      if (first === second) continue
      for (const starts of [[false, true], [true, false]]) {
        console.log(`${first} and then ${second}, with the connection up: ${starts}`)
        await thinkingAlwaysEnds(first, second, starts)
      }
    }
  }

  await anotherSearchWorks()
})
