#!/usr/bin/env node
// A zoom on a menu can be undone in play.
import assert from "node:assert/strict"
import { withChromium } from "./support/phone.mjs"

const spread = phone => phone.pinch([[165, 330], [75, 330]], [[225, 330], [315, 330]])
const squeeze = phone => phone.pinch([[30, 330], [180, 330]], [[360, 330], [210, 330]])

async function showsWholeGame(phone) {
  const boxes = await phone.boxes("canvas, .instruments button")
  assert.equal(boxes.length, 8)
  return boxes.every(([left, top, right, bottom]) => left > -1 && top > -1 && right < phone.width + 1 && bottom < phone.height + 1)
}

await withChromium(async openPhone => {
  const phone = await openPhone(390, 664)
  await phone.tap(".start button")
  await phone.shows(".pads")
  await phone.tap("[aria-label=Run]")
  await phone.tap("[aria-label=Pause]")
  await phone.shows(".pause")
  await spread(phone)
  assert.ok(await phone.zoom() > 1.5, "the pause menu can be enlarged")
  await phone.tap(".pause .primary")
  await phone.shows("main:not(:has(.pause))")
  await squeeze(phone)
  assert.ok(await showsWholeGame(phone), "a pinch brings the whole game back")
  await spread(phone)
  assert.equal(await phone.zoom(), 1, "the whole game can't be enlarged")
})
