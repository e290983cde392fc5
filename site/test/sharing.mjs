#!/usr/bin/env node
// Makes the built page's clipboard refuse a link in Chromium, which a page test can't do.
import assert from "node:assert/strict"
import { after, test } from "node:test"
import { openSite } from "./chromium.mjs"
import { click, countIn, skipTo, texts } from "./steps.mjs"
import { buildStudio } from "./studio.mjs"

const site = await openSite(process.env.SITE, buildStudio)
after(() => site.close())

function refuseCopies() {
  navigator.clipboard.writeText = navigator.clipboard.write = () => Promise.reject(new Error("no"))
  document.execCommand = () => false
}

test("a link that the browser won't copy is shown, to be copied by hand", async () => {
  await site.visit({ width: 800, height: 600 }, async page => {
    await page.run(refuseCopies)
    await countIn(page, "Play")
    await skipTo(page, 141_000)
    await click(page, "Copy a link")
    const link = await page.run(async () => (await studio.find(".actions input")).value)
    assert.match(link, /\/\?duet=[0-9a-f]{8}_shower\.\d+$/)
    assert.doesNotMatch((await texts(page, ".actions"))[0], /Link copied/)
  })
})
