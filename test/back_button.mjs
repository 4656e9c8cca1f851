#!/usr/bin/env node
// The page is opened twice in one tab, with another page in between, and then she presses Back.
import assert from "node:assert/strict"
import { runInTabs } from "./chromium.mjs"

async function checkAnswers(tab) {
  await tab.click("Income")
  assert.equal((await tab.texts(".answer span"))[0], "$1,000–$1,500")
}

async function openTwice(tab, between) {
  await tab.open("screener")
  await tab.click("Describe my home")
  await tab.add("Mia", "Child or stepchild", "Under 14")
  await tab.click("Income", "Pay from work", "Continue", "$1,000–$1,500 a month", "None of these")
  await tab.open(between)
  await tab.open("screener")
  await checkAnswers(tab)
}

// Checks after Back, after a reload, and after Forward.
async function checkEachWay(tab, check) {
  for (const step of [() => tab.move(-2), () => tab.reload(), () => tab.move(2)]) {
    await step()
    await check()
  }
}

async function staysErased(tab) {
  await openTwice(tab, "another site")
  await tab.click("Start over", "Erase")
  await checkEachWay(tab, async () => {
    assert.deepEqual(await tab.texts("h1"), ["One home.Six ways to count it."])
    assert.doesNotMatch(await tab.stored(), /Mia|150000/)
  })
}

const staysListed = (change, people) => async tab => {
  await openTwice(tab, "another site")
  await change(tab)
  await checkEachWay(tab, async () => {
    await tab.click("People")
    assert.deepEqual(await tab.texts(".rows b"), people)
    await checkAnswers(tab)
  })
}

await runInTabs([
  ["an erased visit stays erased", staysErased],
  ["it does if she first came from the center's home page", async tab => {
    await tab.open("same site")
    await staysErased(tab)
  }],
  ["Mia stays removed", staysListed(tab => tab.click("People", "Remove Mia", "Remove"), ["You"])],
  ["Dan stays listed", staysListed(tab => tab.add("Dan", "Spouse", "18 to 64"), ["You", "Mia", "Dan"])],
  ["a visit that she didn't change is as it was", staysListed(() => {}, ["You", "Mia"])],
  ["the next visitor has nothing to undo", async tab => {
    await openTwice(tab, "same site")
    await tab.click("Start over", "Erase")
    await tab.move(-2)
    await tab.click("Describe my home", "Income")
    assert.deepEqual(await tab.texts(".actions .ghost"), ["Back"])
  }],
  ["just leaving and returning keeps her visit, and her Undo", async tab => {
    await openTwice(tab, "another site")
    await tab.click("Your child support: None", "I don’t know")
    await tab.open("another site")
    await tab.move(-1)
    await checkAnswers(tab)
    assert.deepEqual(await tab.texts(".actions .ghost"), ["Undo"])
  }],
])
