#!/usr/bin/env node
// Every screen that leads into play can be enlarged, and a pinch in play undoes that.
import assert from "node:assert/strict"
import { withChromium } from "./support/phone.mjs"

const spread = phone => phone.pinch([[175, 330], [45, 330]], [[215, 330], [345, 330]])
const squeeze = phone => phone.pinch([[30, 330], [180, 330]], [[360, 330], [210, 330]])
const inPlay = "main:has(.pads):not(:has(dialog))"

async function showsWholeGame(phone) {
  const boxes = await phone.boxes("canvas, .instruments button")
  assert.equal(boxes.length, 8)
  return boxes.every(([left, top, right, bottom]) =>
    left > -1 && top > -1 && right < phone.width + 1 && bottom < phone.height + 1)
}

// Enlarges the screen, goes into play by these buttons, and pinches until the whole game shows.
async function checkWayIntoPlay(phone, buttons, beforePinching = async () => {}) {
  await spread(phone)
  assert.ok(await phone.zoom() > 2, `the screen with ${buttons[0]} can be enlarged`)
  for (const button of buttons) {
    await phone.shows(button)
    await phone.tap(button)
  }

  await phone.shows(inPlay)
  await beforePinching()
  await squeeze(phone)
  if (!await showsWholeGame(phone)) await squeeze(phone)
  assert.ok(await showsWholeGame(phone), `a pinch brings the whole game back after ${buttons}`)
  const whole = await phone.zoom()
  await spread(phone)
  assert.equal(await phone.zoom(), whole, `the whole game can't be enlarged after ${buttons}`)
}

async function pause(phone) {
  await phone.tap("[aria-label=Pause]")
  await phone.shows(".pause")
}

// She gets up and sits down again, and the season races by in long frames on a tiny screen.
async function skipToRecord(phone) {
  await phone.ask(`{
    const request = requestAnimationFrame
    let now = performance.now()
    window.requestAnimationFrame = then => request(() => then(now += 250))
  }`)

  await phone.tap("[aria-label=Run]")
  await phone.tap("[aria-label=Brake]")
  await phone.resize(100, 100)
  await phone.shows(".ending")
  await phone.resize(390, 664)
}

await withChromium(async openPhone => {
  const phone = await openPhone(390, 664)
  await checkWayIntoPlay(phone, [".start button"])
  await phone.tap("[aria-label=Run]")
  await pause(phone)
  await checkWayIntoPlay(phone, [".pause .primary"])

  // Wherever the zoom has left the screen, a finger may land on a button or a panel.
  for (const part of ["[aria-label=Leap]", "[aria-label=Sound]", ".dial"]) {
    await pause(phone)
    await checkWayIntoPlay(phone, [".pause .primary"], async () => {
      await phone.reveal(part)
      const [[x, y], zoom] = [await phone.middleOf(part), await phone.zoom()]
      const away = y < phone.height / 2 ? 1 : -1
      await phone.pinch([[x, y], [x, y]], [[x, y + 300 * away], [x, y + 200 * away]])
      assert.ok(await phone.zoom() < zoom, `a pinch on ${part} shrinks the game`)
    })
  }

  await pause(phone)
  await checkWayIntoPlay(phone, [".pause button:not(.primary)", ".confirm .danger"])
  await skipToRecord(phone)
  await checkWayIntoPlay(phone, [".ending footer .primary"])
})
