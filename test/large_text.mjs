#!/usr/bin/env node
// A finger can pause the game on any screen, however large the browser's text is.
import assert from "node:assert/strict"
import { withChromium } from "./support/phone.mjs"

const screens = [[220, 568], [260, 480], [320, 568], [375, 667], [430, 932], [600, 960], [768, 1024]]

await withChromium(async openPhone => {
  const phone = await openPhone(390, 664)
  await phone.tap(".start button")
  await phone.shows(".pads")
  for (const size of [16, 20, 24, 32]) {
    await phone.send("Page.setFontSizes", { fontSizes: { standard: size } })
    for (const [width, height] of screens.flatMap(([short, long]) => [[short, long], [long, short]])) {
      await phone.resize(width, height)
      const middle = await phone.middleOf("[aria-label=Pause]")
      const hit = await phone.ask(`document.elementFromPoint(${middle})?.closest("button")?.ariaLabel`)
      assert.equal(hit, "Pause", `a tap on Pause reaches ${hit}, at ${width} by ${height} with text of ${size} px`)
    }
  }
})
