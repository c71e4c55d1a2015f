#!/usr/bin/env node
// Five real tabs race to save their links' puzzles. shelf.tests only models that.
import { isDeepStrictEqual } from 'node:util'
import { inChromium, linkWithRing, newBrowser, openTab } from './support/browser.mjs'

const columns = [3, 4, 5, 6, 7]

await inChromium(async () => {
  for (let round = 0; round < 10; round++) {
    const browser = await newBrowser()
    const tabs = await Promise.all(columns.map(() => openTab(browser)))
    await Promise.all(tabs.map(async (tab, i) => {
      await tab.visit(linkWithRing(columns[i]))
      await tab.until('the link has started', async () => (await tab.texts('.par')).length > 0)
      await tab.close()
    }))

    const tab = await openTab(browser)
    await tab.visit('')
    await tab.click('My puzzles')
    const rows = columns.flatMap(column => [`Ring ${column}`, 'Par 1'])
    await tab.until('all five are listed', async () => isDeepStrictEqual(await tab.texts('.library :is(.title, .par)'), rows))
    await tab.close()
  }
})
