# Home to the Eggs

A game on a 2D canvas. An oviraptor has twelve eggs in a ring, and six nights until the rains. You sprint her through the scrub for food, and then dock her in the bare center of the ring, where her final heading decides which eggs her feathers cover. A season takes about five minutes, and ends with a record of every egg.

It's written in Stet, whose pages are experimental. It has been tried only in Chromium.

    stet run --watch    # serves it at http://127.0.0.1:8080, and needs Node 22.15 or later
    stet prove          # proves the claims
    stet test           # takes a few minutes, since some tests play whole seasons in Chromium
    stet test --scripts # also runs test/, which zooms the built page and enlarges its text

## How to play

| | |
|-|-|
| ↑ or W | Get up, and run |
| ← → or A D | Steer, on the ground or in a leap |
| ↓ or S | Brake. Once she has stopped in the center, she sits |
| Space | Leap. Landing on the brakes takes off more than half her speed |
| The pointer, or Q E | Swing her tail. It's straight when the pointer is midway across the window |
| Z C | Trim her tail: each press borrows 3° more to the left or the right, up to 36°. A held key repeats |
| P or Escape, and M | Pause, and mute |

A touch screen has five buttons for the keys, and a dragged finger swings the tail. A pause keeps her tail and any held keys, but the tail straightens if the pointer moves over the menu, and leaving the window lets go of everything. An address such as `/?scrub=7` always gives the same scrub. The browser keeps your best score, the sound setting and one season.

- **Pause, Sound and "Resume"** take a tap once, whatever other fingers are down.
- **A pinch** enlarges the title, the menus and the record. If play begins while the page is enlarged, a pinch anywhere shrinks it again. Fingers that land on a game that's showing whole can't enlarge it.
- **The tail** lends her up to 36° at once, and takes it back as it straightens. Holding it out slows her. Among the eggs, it's her only way to turn on the spot.
- **A trim** starts from wherever the tail was being sent. It stays, through a pause too, until Q, E, a move of the pointer or a finger's drag takes over, she next leaves the mound, or you leave the window. Z and C do nothing while she sits, while Q or E is down, or while a steering key has the tail.
- **Sitting** fixes her pose until she gets up, and time runs four times as fast. Facing a pair of eggs from the middle, with a straight tail, covers at least half of each of the other ten. No pose does that for more, and none covers all twelve.
- **An egg** grows above 24° and is harmed below 18°. It can be lost to the cold, to two careless steps at speed, to a thief that comes on three of the days if she strays far, or to the rains. A careless step harms only the nearest waiting egg.
- **The thief** never comes to a mother who stays near home.
- **Her belly** holds 22 hours. When it's empty she's slower, and too cold to brood.
- **The record** counts a return each time that she sits after leaving the mound. On a phone, each egg's figures and chart fit in 100 pixels. On a touch screen from 320 by 568, either way up, nothing of it can be pressed where the five buttons were until it's scrolled. So a tablet has "New season" under the heading.
- **The signs** for home and the thief show when their target is off the screen, or a panel or a button hides its middle. The slits between the panels, and between a panel and the edge of the screen, count as hidden, so that a sign doesn't blink.
- **The name tags** of all the waiting eggs can be read whenever she's in the center, all three lines of each. They're wholly on the screen, and clear of the panels, the buttons, the signs and each other. The signs for home and the thief are clear too, whichever way they point. That goes for screens from 320 by 568, either way up, with or without touch. The nest is drawn smaller if it has to be, but the lettering isn't. Passing news may cover them.

## Limits

- She keeps the spin that she took off with, and a tail that's right out lends no more.
- A steering key that's pressed in the same frame as Space counts as down before she took off.
- A thumb must lift to change buttons. A touch screen whose main pointer is a mouse has none of the five.
- P and M go by their letters, and not their places. Escape pauses on any layout.
- Enlarged text may hide name tags, and the record may scroll sideways.

## Steering in a leap

In midair she has nothing to push against, and nothing may add to her spin. So a steering key or button that's pressed in a leap swings her tail right out, and the turn is borrowed like any other. From a straight run that's over 30° within a quarter of a second, and 36° in all.

- **The key keeps the tail** until it's let go, through the landing, a sitting, a pause or another leap, so she doesn't swing back while it's held. On the ground it steers her feet as well, and the held-out tail slows her as usual.
- **Letting go pays the turn back,** in the air or on the ground. The tail returns to wherever the pointer, a finger, a trim, Q or E sends it, and until then those wait. If she has sat down, she keeps her pose until she gets up.
- **Both at once cancel,** even if one has been down since before she took off. If the second is pressed only after she has landed, it cancels her feet's turn, and the first keeps the tail.
- **A key that has been down since before she took off** doesn't take the tail, and nor do its repeats. She carries on with the spin that her feet gave her.
- **It can't do more than the tail can.** If the tail is already right out on that side, the key turns her no further. A spin that she took off with carries on under the swing, until her feet stop it just after she lands.
- A leap lasts as long, and lands on the same spot, however she's steered in the air.

## What the night will do

An egg's **outlook** is what would become of it if she sat down now, with the cover that its tag shows, and stayed until the next noon, or the rains if they come first. At 12:00 exactly, the next noon is tomorrow's. Her belly empties as usual. Each tag gives it under the cover, in lettering as large.

| | |
|-|-|
| hatches, freezes | It would hatch, or be lost to the cold, by then |
| too late | The rains would take it |
| frail | It would still be waiting, but frail, with half of the harm that would kill it |
| safe | It would still be waiting, and not frail |

- **The hint** is urgent when she's in the center, sitting or not, and any outlook is "freezes": "Amber would freeze at 07:27, and 4 more by noon." It names the first to freeze, and a tie goes to the first in the ring. It goes on "Go and eat." if none would freeze were her belly full now, and otherwise "Try another heading." Only the warnings of the thief and of her speed outrank it. It says "by noon" on the last night too, though the rains come first.
- **A screen reader** hears the hint afresh only when more than its time of day changes. It then hears all of it, with the time as it is at that moment. The hint on the screen always has the present answer.
- **The dial** puts a snowflake beside each waiting egg that would freeze by the next noon if it lay bare from now on, wherever she is. That egg's spoken label ends "needs cover".
- **The record** has a small plan of the ring for each night whose 03:00 the season reached, below the twelve lines. It shows her feathers, if she was sitting, and which eggs were waiting, hatched or lost once 03:00 had struck. "Night 2: covered 6 of 12" counts the waiting eggs that were at least half covered, out of all that waited. If she wasn't sitting, it's "Night 2: she was up". An egg that hatched or froze in that very minute no longer counts as waiting.
- Looking ahead changes nothing in the season.

## A season outlasts a reload

- The browser keeps one season, from when she first gets up, however long the clock waited for that. After a reload or a closed tab, the title offers "Carry on" first, with that season's scrub number, day and time, whatever the address says.
- Carrying on opens it paused, just as it was left. No time has passed, and the keys, the pointer and any trim are let go. It then goes exactly as if you had only left the window. A crash may lose the last two seconds of play.
- If that season was over, the title offers "See the last record" instead.
- The plans of the nights are kept too. A season that was kept before there were plans still carries on, or shows its record, and its earlier nights say "Night 2: not recorded".
- "Begin the season" replaces the kept season only when she first gets up in the new one, and so do the record's buttons. With two tabs, the one that was played last is kept.
- "Start over" asks first, once she has got up. Declining is the default, and goes back to the pause menu. Agreeing forgets the kept season only if it's this tab's own. If another tab has been played since this one was last played or carried on, that tab's season stays, even in the same scrub. Before she has got up, it neither asks nor forgets.
- If what's kept can't be read, or isn't a season that the rules allow, the title says so and offers a new one. With storage full the game still plays, and whatever was last kept stays. Neither harms the best score or the sound setting.

## The rules that it keeps

A season moves on in ticks, 60 to a second. What's proved of a tick holds with any keys held, in a new season or one that's carried on, until the season is over. After that, it's proved that a tick changes nothing.

Two gaps go for all the rules below:
- The proofs cover the simulation, and not the page. That keys, buttons, the pointer and fingers reach it, that it runs at the right pace, and that the tags, the dial, the hint and the record show its answers and times are only tested.
- No proof says that a tick can't stop with an error. An index or a sum that isn't proved safe is checked as the game runs.

**In midair, swinging the tail turns the body the opposite way without adding overall spin.**
- Proved: in midair she keeps exactly the spin that she took off with. On top of that spin, a swing turns her body one way and her tail the other, and the two balance exactly.
- Proved: unless she's sitting, the tail moves toward where it's sent, promptly and never past it. It lends her 36° at a full curl, and takes all of it back as it straightens.
- Proved: her spin on the ground dies away unless a key steers her that way. It's never over 4° in a tick, even as she sits down.
- Proved: where the tail is sent in a tick changes neither the heading that she'd have with it straight nor, if she stays up, her spin.
- Proved: she sits only in the center, and her pose is then fixed until she gets up.
- Proved: each step of a trim asks the tail for 3° more, up to 36°. That turn is borrowed like any other.
- Only tested: when a trim begins and ends, and that she gets up, leaps and sits when she's told to.

**A leap lasts as long, and lands on the same spot, however she's steered in the air.**
- Proved: two leaps that begin at the same spot, with the same speed and course, keep the same line, whatever keys are held in each and whatever she catches. They land in the same tick and on the same spot, by a cliff or a boulder too.
- Proved: steering in a leap only moves her tail. So it adds no spin, and its turn is paid back.
- Proved: a steering key that's pressed and held in a leap sends the tail right out, unless the opposite key is down too. It keeps the tail until it's let go, or the opposite key is pressed in a leap. No steering key takes the tail on the ground.
- Proved, as long as she isn't already spinning the other way and the opposite key isn't down: she never swings back while the key has the tail, and unless she's sitting she turns at least 3° a tick until she has borrowed 24°. If she took off turning the other way, she can swing back, and may never turn the key's way before she lands.
- Only tested: that a quick tap counts, that letting go of one of two opposite keys gives the tail to the other, and that she can land on the brakes and sit.

**Until a steering key is pressed in a leap, the game plays as it would without that steering.**
- Proved: until then, that steering changes none of the controls, whatever is pressed on the ground.
- Only tested: that a held key's repeats don't count as presses.

**Each egg warms according to its own actual cover.**
- Proved: the clock waits until she first gets up, and then never stalls or skips until the season is over. A minute passes in every tick that leaves her sitting, and in every fourth otherwise, in midair too. Her belly empties with the clock, and only a meal adds to it.
- Proved: a waiting egg's warmth changes only when a minute passes. It then depends only on the warmth that it had, the air, the mother's 38° (or 23° when she's hungry) and its own cover in her present pose. There's no cover unless she's sitting. This includes the minute in which an egg hatches, freezes or is lost to the rains. One that's trampled or stolen keeps the warmth that it had.
- Proved: each minute, a chick grows by every degree above 24° and is harmed by every degree below 18°. Each minute at 24° or more undoes two degrees of that harm. Nothing else changes its growth or its harm.
- Proved: more cover never leaves an egg colder, and ten points more leave it warmer if the air is at least 2° cooler than she is. An egg never warms or cools past what's around it.
- Proved: a hungry mother can't warm an egg enough to grow, and a fed one keeps a wholly covered egg growing on any night.
- Only tested: the air's temperature, how fast an egg warms, and catching a meal.
- Only tested: the geometry that turns a pose into cover. It samples 100 spots on each egg. It's compared with a fine grid to within ten points, out to the rim of the center, and with what the canvas shows. A sweep of the center checks that every pose leaves an egg wholly bare, and half covers ten at most. These try many poses, and not all. The sizes of her fans are a choice of design, which the picture shares.

**Hatched, waiting and lost eggs always add up to the number laid.**
- Proved: the three counts are those of the eggs' own fates, and they add up to twelve.
- Proved: an egg that has hatched or been lost never changes again, an egg has hatched exactly when it's fully grown, and none is left waiting after the rains.
- Proved: an egg is lost only for the cause that its fate names, and at the time that it names. The cold takes it only below 18°, once its harm has reached the limit. It's trampled only if it was cracked already, and it's cracked or trampled only by her standing on it, at more than a safe speed. It's stolen only by a thief that's prying at that very egg, with her too far off to scare it. The rains take it only as the sixth night ends.
- Proved: she can't carry on over a waiting egg at more than a safe speed. A careless step always cracks or breaks the nearest one.
- Only tested: how much growth hatches an egg, how much harm kills it, and what speed is safe. So is that a sprint does reach the eggs at speed, and that the thief does come, on its three days.
- Proved: the record has one line for each egg, with its own name, the words for its own fate, and the time of that fate. A line is marked as hatched, and says 100% grown, exactly when its egg hatched. Its other figures and its charts are only tested, against a separate tally of whole seasons. So is the news of each egg. No test checks the colors of the record's rows.

**The outlook is never wrong.**
- Proved: if she sits down with the cover that an egg's tag showed, and neither gets up nor eats, its outlook stays the same and comes true by the next noon. An egg that freezes does so at the very minute that was given.
- That proof leaves out a stolen egg. It's only tested that the thief takes nothing while she's in the center.
- Proved: once the season has begun, the hint warns of freezing exactly when she's in the center, an outlook is "freezes", and there's no warning of the thief or of her speed. It names the first egg to freeze, that egg's minute and the number of others, and it sends her to eat exactly when none would freeze with a full belly. "Try another heading" doesn't promise that any heading would save them.
- Proved: an egg needs cover exactly when it would freeze by the next noon if it lay bare. One that doesn't need cover won't freeze by then, whatever pose she sits in.
- Only tested: how much harm makes an egg frail, the hint's wording, and when it's announced. The tests read the text that a screen reader is given, but no screen reader has been tried. The tests tell a tag's word by its color. Outlooks are also compared with what then happens, all through the autopilot's seasons and from drawn times and poses.

**Looking ahead changes nothing.**
- The outlook only reads the season, and works on copies of the eggs. A test compares two and a half days of play with a season that was kept before there were outlooks. By hand, sixteen of the autopilot's seasons ended just as they did then.
- Tried by hand, in Chromium: at its worst, which is at noon with twelve eggs waiting and the hint urgent, looking ahead adds about a millisecond to a frame.

**Each night's plan shows the cover that really warmed the eggs in that minute.**
- Proved: as 03:00 strikes, the season gains a plan of that night. It has the cover that warmed each egg in that minute, each egg's fate after it, and whether she was sitting. No plan is added at any other time, and none ever changes.
- Proved: the record lists just the nights whose 03:00 was reached, and has a plan for each that the season has one for. A plan's count of covered eggs is of the waiting ones that were at least half covered.
- Only tested: that the record shows each plan just as it was made, the captions and their count of waiting eggs, that the plans fit a phone, and that they outlast a reload.

**A season that's carried on goes exactly as if you had only left the window.**
- Proved: writing the mother and the eggs down and reading them back changes neither her place, heading, tail and spin, nor any egg's warmth, growth or fate.
- Checked on every read: a kept season has to meet all that the proofs above assume of a season. It also has to have its own scrub's land, and figures and plans that fit its clock and each other, as kept.stet says. An edit that stays within all of those isn't noticed.
- Only tested: that the whole season reads back. Whole seasons are checked at every tick, and played beside a copy that's reloaded again and again. Waits of up to a day before she gets up are played out, and longer ones are estimated from their first minute. On the page, a reload in midair and a closed tab while the thief pries are compared with leaving the window, through to the record. So is a season that was kept before there were plans, all that the title offers, and when a season is kept or forgotten, which is also compared with a model through random play in two tabs.
- Tried by hand, in Chromium: killing the browser lost under a second of play. A season is kept once a second, takes about 25 KB at most, and adds about a millisecond to that frame.
- The picture isn't kept. The camera opens settled on her, and footprints, dust and news are gone.

**In the center, every waiting egg's name, cover and outlook can be read.**
- Only tested: the tags, the signs, the panels and the buttons are checked against each other on some 280 screens, with and without touch, with the longest hint, and just after a sprint home. The test takes the tags' widths from a wide font, and the browser's text at its usual size. On the same screens, a target under any panel or button has a sign.

**Fingers alone can always pause the game, and late taps don't erase the record.**
- Only tested, with Chromium's emulated touch and no real phone: a tap on Pause, Sound and "Resume" with another finger resting, dragging, landing or lifting, and that Pause is within reach with the browser's text at up to twice its size. So is a pinch after a zoom on each screen that leads into play. The record's controls are compared with the five buttons on 100 screens.

Running, collisions, prey, the thief, the rest of the advice and all that's drawn are tested, and not proved as a whole. An autopilot plays whole seasons, to check that all twelve can hatch and that ignoring the heading loses eggs. It also plays the real page by its keys, and the record on the page is compared with the rules' own. The sounds are run in tests, which check that no note is doubled, but nobody has listened to them, and the difficulty was tuned with the autopilot rather than with people.

## The code

- site/src/rules is the simulation. Start at season.stet. promises.stet states what a tick is proved to do. balance.stet has the tail, steering.stet the keys that swing it in a leap, feathers.stet the cover, and egg.stet and clutch.stet the eggs. outlook.stet looks ahead to noon, and foresight.stet proves that it's right. night.stet has a night's plan. kept.stet turns a season into text and back.
- site/src/draw paints the canvas, starting at picture.stet. stage.stet fits the nest into the room that style.css leaves between the panels.
- site/src/views has the panels and screens. tap_button.stet is a button that takes a tap while other fingers are down.
- game.stet holds the state and the frame loop, input.stet turns keys and pointers into controls, and keeping.stet has the browser's kept season.

The page uses Stet's look, icons, dialog, toasts, shortcuts and data_table. It leaves the shortcuts widget for the keys that move her, and for the list of them, because that widget hears presses and these keys are held. Z and C go with those, by their places on the keyboard.
