#!/usr/bin/env node
// Draws walks through a tab's history, with changes and erasing on the way. Wherever she arrives,
// the page has to show the visit as it was last left, and nothing of an earlier visitor's.
import assert from "node:assert/strict"
import { runInTabs } from "./chromium.mjs"

function draws(seed) {
  return choices => {
    seed = (seed * 48271) % 2147483647
    return choices[Math.floor(seed / 7) % choices.length]
  }
}

// The history has the screener at every other entry, and one of `places` between each two.
const walk = (places, seed) => async tab => {
  const draw = draws(seed * 7919), erased = []
  let people = [], mayUndo = false, at = 0, last = 0, added = 0

  async function change() {
    const kind = people.length == 0 ? "add" : draw(["add", "remove", "answer", "start over"])
    if (kind == "add") {
      people.push(`Guest ${++added}.`)
      await tab.add(people.at(-1), "Parent", "18 to 64")
    } else if (kind == "remove") {
      await tab.click("People", `Remove ${people.pop()}`, "Remove")
    } else if (kind == "answer") {
      await tab.click("Income")
      if ((await tab.texts(".rows")).length > 0) await tab.click("None of these")
    } else {
      await tab.click("Start over", "Erase", "Describe my home")
      erased.push(...Array.from({ length: added }, (_, before) => `Guest ${before + 1}.`))
      people = []
    }

    if (kind != "add") mayUndo = kind == "answer"
  }

  async function travel() {
    const to = draw([at - 1, at - 1, at - 2, at + 1, at].filter(it => 0 <= it && it <= last))
    if (to != at) {
      await tab.move(2 * (to - at))
      at = to
    } else {
      await tab.open(draw(places))
      await tab.open("screener")
      last = ++at
    }
  }

  async function check() {
    const shown = (await tab.texts("body"))[0], all = shown + await tab.stored()
    assert.deepEqual(erased.filter(name => all.includes(name)), [], "An erased visit is back.")
    const isBlank = shown.includes("Describe my home")
    if (isBlank) await tab.click("Describe my home")
    await tab.click("People")
    const listed = (await tab.texts(".rows b")).slice(1)

    // README.md gives this limit. It takes pages of both sites, and she's never misled.
    if (places.length == 2 && (isBlank || shown.includes("an earlier copy of your visit"))) {
      people = [...listed, `Guest ${++added}.`]
      await tab.add(people.at(-1), "Parent", "18 to 64")
      return
    }

    assert.deepEqual(listed, people)
    await tab.click("Income")
    if (!mayUndo) assert.deepEqual(await tab.texts(".actions .ghost"), ["Back"])
  }

  await tab.open(places[0])
  await tab.open("screener")
  await tab.click("Describe my home")
  for (let round = 0; round < 8; round++) {
    await change()
    await travel()
    await check()
  }
}

const seeds = process.argv.length > 2 ? process.argv.slice(2).map(Number) : [1, 3]
await runInTabs(
  [["another site"], ["same site"], ["same site", "another site"]].flatMap(places =>
    seeds.map(seed => [`walk ${seed}, by way of ${places.join(" or ")}`, walk(places, seed)])
  ),
)
