#!/usr/bin/env node
// The browser's Back brings an earlier visit out of its cache, with all that the page then held.
import assert from "node:assert/strict"
import { test } from "node:test"
import { loafToDrop, openPage, solution, soon } from "./browser.mjs"

async function openPuzzle(t, ...labels) {
  const page = await openPage(t)
  await page.click("Puzzles", "One more bite", ...labels)
  return page
}

// Leaves the page, opens it again as a bookmark would, plays, and presses Back twice.
async function comeBackAfter(page, play) {
  await page.evaluate("window.isFirstVisit = true")
  await page.visit("/elsewhere")
  await page.visit("/")
  await play()
  await page.evaluate("history.back()")
  await page.shows("body", ["Another page"])
  await page.evaluate("history.back()")
  await soon(async () => assert.ok(await page.evaluate("window.isFirstVisit"), "it wasn't cached"))
}

test("a look back ends if another game has been played", async t => {
  const page = await openPuzzle(t, ...solution, "Look back")
  await comeBackAfter(page, async () => {
    await page.click("Puzzles", "Daily bread", ...loafToDrop, "Hint")
    for (let part = 0; part < 3; part++) {
      await soon(() => page.evaluate(`document.querySelector(".hinted").click()`))
    }

    await page.shows(".prompt h2", ["Daily bread: win in 1 turn"])
  })

  await page.shows(".prompt h2", ["Daily bread: win in 1 turn"])
  assert.deepEqual(await page.texts(".turn-list, .play-on"), [])
  await page.click("Undo")
  await page.shows(".prompt h2", ["Daily bread: win in 2 turns"])
  await page.visit("/")
  await page.shows(".prompt h2", ["Daily bread: win in 2 turns"])
})

for (const [labels, advice] of [
  [["Shuffle left"], "Now pick something"],
  [["Shuffle left", "Reach for the pancakes"], "Eat the pancakes"],
  [["Hint"], "Hint: shuffle left"],
  [["Shuffle toward the wall (unsafe)"], "Whoa!"],
]) {
  test(`"${advice}" isn't carried over to another game`, async t => {
    const page = await openPuzzle(t, ...labels)
    await soon(async () => assert.ok((await page.texts(".prompt p"))[0].startsWith(advice)))
    await comeBackAfter(page, () => page.click("Puzzles", "Daily bread"))
    await page.shows(".room", ["24 left", "6 right", "16 wall", "5 drop"])
    await page.shows(".prompt p", ["Shuffle one square. Keep the balance point in the safe patch."])
    assert.deepEqual(await page.texts("[aria-label=Undo]:disabled"), ["Undo"])
  })
}

test("a shuffle isn't carried over to a later position of the same game", async t => {
  const page = await openPuzzle(t, "Shuffle toward the drop")
  await comeBackAfter(page, () => page.click(...solution))
  await page.shows(".prompt h2", ["Solved!"])
  await page.shows("[data-piece=red] .weight", ["9"])
  const place = await page.evaluate(`document.querySelector("[data-piece=red]").style.translate`)
  assert.equal(place, "100px")
})

test("a look back stays open if the game hasn't changed", async t => {
  const page = await openPuzzle(t, ...solution, "Look back")
  await comeBackAfter(page, () => page.shows(".prompt h2", ["Solved!"]))
  await page.shows(".commentary h2", ["Turn 1 of 1: You"])
  await page.click("Next")
  await page.shows(".commentary h2", ["The final position"])
})
