#!/usr/bin/env node
// The page fetches its search when it first needs it. A page test has no such download.
import assert from "node:assert/strict"
import { describe, test } from "node:test"
import { setTimeout as sleep } from "node:timers/promises"
import { loafToDrop, openPage, solution, soon } from "./browser.mjs"

// This many seconds are too few for a job that waits five for the download.
const withNoWait = 4.5

// Each job gives the search a question that has a known answer, and allows it so many seconds.
async function reply(page, seconds) {
  await page.click("Puzzles", "Daily bread", ...loafToDrop)

  // Ingrid's other four replies would lose sooner.
  const best = /^Shuffled toward the wall and slid the skillet (left|toward the wall)\.$/
  await soon(async () => assert.match((await page.texts(".climber.blue p"))[0], best), seconds)
}

async function hint(page, seconds) {
  await page.click("Puzzles", "Daily bread", "Hint")
  const advice = "Hint: shuffle left. Slide the loaf toward the drop, for a win in 3."
  await page.shows(".prompt p", [advice], seconds)
}

async function verdict(page, seconds) {
  await page.click("Puzzles", "One more bite", ...solution, "Look back")
  await page.shows(".turn-list .badge", ["a win in 1"], seconds)
}

test("Ingrid replies though the download hangs, and a hint then doesn't wait", async t => {
  const page = await openPage(t, { download: "hangs" })
  await reply(page, 10)
  await page.click("Hint")
  const advice = async () => (await page.texts(".prompt p"))[0]
  await soon(async () => assert.match(await advice(), /, for a win in 2\.$/), withNoWait)
})

// Counts the answers that come from workers. Each search there gives two, since thinking.stet sends
// an empty job ahead of it.
const countAnswers = `
  window.answers = 0
  window.Worker = class extends Worker {
    constructor(...settings) {
      super(...settings)
      this.addEventListener("message", () => window.answers++)
    }
  }`

test("a download that arrives late is used from then on", async t => {
  const page = await openPage(t, { download: "takes seven seconds" })
  await page.evaluate(countAnswers)
  const asked = performance.now()
  await hint(page, 10)
  assert.ok(performance.now() - asked > withNoWait * 1000, "it didn't wait for the download")
  assert.equal(await page.evaluate("answers"), 0)

  await soon(async () => assert.equal(await page.evaluate("answers"), 1))
  await hint(page, withNoWait)
  assert.equal(await page.evaluate("answers"), 1 + 2)
})

describe("every job is done as well as ever, and only the first waits", { concurrency: 3 }, () => {
  const jobs = [reply, hint, verdict]
  for (const download of ["arrives", "fails", "hangs", "hangs halfway"]) {
    for (const first of jobs) {
      test(`the download ${download}, and a ${first.name} is first`, async t => {
        const page = await openPage(t, { download })
        await first(page, 10)
        for (const later of jobs) await later(page, withNoWait)
      })
    }
  }

  // A search that's canceled takes its worker with it, and the next one is fetched afresh.
  test("the download arrives once, and hangs the next time", async t => {
    const search = { download: "arrives" }
    const page = await openPage(t, search)
    await hint(page, 10)
    search.download = "hangs"
    await soon(async () => {
      await page.click("New game", "A friend", "Hint")
      assert.ok(search.requests > 1, "no search was canceled in a worker")
    })

    await hint(page, 10)
    for (const later of jobs) await later(page, withNoWait)
  })

  test("the five seconds don't start again if the first job is canceled", async t => {
    const page = await openPage(t, { download: "hangs" })
    await page.click("Hint")
    await sleep(4000)
    await hint(page, withNoWait)
  })
})
