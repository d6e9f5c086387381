#!/usr/bin/env node
// Counts the company in photographs of the show, up to the finale.
import { laptop, phone, withTab } from "./lib/browser.mjs"
import { checkHeads } from "./lib/heads.mjs"
import { everyWare, midMoves, someWares } from "./lib/stops.mjs"

await withTab(async tab => {
  await checkHeads(tab, phone, someWares)
  await checkHeads(tab, laptop, [...midMoves, ...everyWare])
})
