#!/usr/bin/env node
// The page fetches its search when it first needs it. A page test has no such download.
import assert from "node:assert/strict"
import { test } from "node:test"
import { loafToDrop, openPage, solution, soon } from "./browser.mjs"

// Each job gives the search a question that has a known answer, and allows it so many seconds.
async function reply(page, seconds) {
  await page.click("Puzzles", "Daily bread", ...loafToDrop)

  // Ingrid's other four replies would lose sooner.
  const best = /^Shuffled toward the wall and slid the skillet (left|toward the wall)\.$/
  await soon(async () => assert.match((await page.texts(".climber.blue p"))[0], best), seconds)
}

async function verdict(page, seconds) {
  await page.click("Puzzles", "One more bite", ...solution, "Look back")
  await page.shows(".turn-list .badge", ["a win in 1"], seconds)
}

test("Ingrid replies though the download hangs, and a hint then doesn't wait", async t => {
  const page = await openPage(t, { download: "hangs" })
  await reply(page, 10)
  await page.click("Hint")
  await soon(async () => assert.match((await page.texts(".prompt p"))[0], /a win in 2\.$/), 4)
})

for (const download of ["hangs", "fails"]) {
  test(`a verdict comes though the download ${download}`, async t => {
    await verdict(await openPage(t, { download }), 10)
  })
}
