# Home to the Eggs

Home to the Eggs is a game for the browser. An oviraptor has twelve eggs in a ring, and six nights until the rains. You sprint her through the scrub for food, and then dock her in the bare center of the ring, where her heading decides which eggs her feathers cover. A season takes about five minutes, and ends with a record of every egg.

## Start it

You need Stet, and Node 22.15 or later. Run this in the project's folder:

    stet run

1. Open http://127.0.0.1:8080/?scrub=1 and press Enter. Leave the mouse alone, since it swings her tail. She's sitting in the ring, and the clock reads "Day 1, 06:00".
2. Tap ↑ briefly. She gets up, and the clock starts.
3. Press C three times. She turns a little, and the gauge below her reads "Borrowed 9° right".
4. Press ↓. She sits, and spreads her feathers over some of the eggs.
5. Leave her there. In about two and a half minutes the record appears, under the heading "An empty nest", for she never ate.

The same scrub number always gives the same scrub. Without one, you get a scrub at random.

## How to play

An egg hatches once it has been kept warm for long enough. So each day:

1. **Forage while the air is warm.** Run over seeds and beetles, chase lizards and leap for dragonflies. Watch for the thief when you're far from home.
2. **Come home gently.** Brake or leap the ring, because a sprint cracks eggs.
3. **Choose her heading, and sit out the night.** She can't cover every egg, so face the pair that can best bear the cold, and take turns. Each egg's tag tells you what the night would do to it.

| Key | What it does |
|-|-|
| ↑ or W | She gets up, and runs. |
| ← → or A D | She steers, on the ground or in a leap. |
| ↓ or S | She brakes, and sits once she has stopped in the center. |
| Space | She leaps. |
| The pointer, or Q E | She swings her tail, which borrows a quick turn. It's straight when the pointer is midway across the window. |
| Z C | She trims her tail a step to the left or the right. A held key repeats. |
| P or Escape | The game pauses. |
| M | The sound goes off or on. |

A touch screen has five buttons for the keys, and a dragged finger swings the tail.

## The rules: what's proved, and what's only tested

A season moves on in ticks, 60 to a second. What's proved of a tick holds with any keys held, in a new season or one that's carried on. Once the season is over, it's proved that a tick changes nothing.

The proofs have two gaps. They cover the simulation and not the page, so it's only tested that the controls reach it, that it runs at the right pace, and that the page shows its answers. And no proof says that a tick can't stop with an error: an index or a sum that isn't proved safe is checked as the game runs.

### The eggs

These are proved:
- Hatched, waiting and lost eggs are counted by their own fates, and always add up to twelve. An egg that has hatched or been lost never changes again.
- A waiting egg's warmth changes only when a minute passes. It then depends only on the warmth that it had, the air, the mother's 38° (or 23° when she's hungry) and its own cover in her present pose. There's no cover unless she's sitting. That includes the minute in which it hatches, freezes or is lost to the rains, but one that's trampled or stolen keeps the warmth that it had.
- More cover never leaves an egg colder, and ten points more leave it warmer if the air is at least 2° cooler than she is. It never warms or cools past what's around it.
- A hungry mother can't warm an egg enough to grow, and a fed one keeps a wholly covered egg growing on any night.
- Each minute, a chick grows by every degree above 24° and is harmed by every degree below 18°. A minute at 24° or more undoes two degrees of that harm. Nothing else changes either figure, and it hatches exactly when it's fully grown.
- An egg is lost only for the cause that its fate names, and at the time that it names:
  - The cold takes it only below 18°, once its harm has reached the limit.
  - It's cracked only by her standing on it at more than a safe speed, and trampled only by a second such step. That step always harms the nearest waiting egg, and never a further one, and she can't carry on over it at that speed.
  - A thief steals it only while prying at that very egg, with her too far off to scare it.
  - The rains take it only as the sixth night ends, and leave none waiting.

These are only tested:
- The tests check the figures that the proofs take as given: the air's temperature, how fast an egg warms, how much growth hatches it, how much harm makes it frail or kills it, and what speed is safe. They also check that a sprint does reach the eggs at speed.
- Facing a pair of eggs from the middle, with a straight tail, covers at least half of each of the other ten. No pose does that for more, and every pose leaves an egg wholly bare. The tests try many poses, and not all.
- Cover is judged at 100 spots on each egg. It agrees with a fine grid to within ten points, and with what the canvas shows.
- The thief comes on three of the days if she strays far, and never to a mother who stays near home. It takes nothing while she's in the center.
- An autopilot can hatch all twelve, and loses eggs if it ignores the heading.

### The clock and her belly

These are proved:
- The clock waits until she first gets up, and then never stalls or skips. A minute passes in every tick that leaves her sitting, and in every fourth otherwise, in midair too.
- Her belly holds 22 hours. It empties with the clock, and only a meal adds to it.

It's only tested that she catches a meal, and that an empty belly slows her. Running, collisions and the prey are only tested too.

### Her tail

These are proved:
- In midair she keeps exactly the spin that she took off with. On top of that spin, a swing turns her body one way and her tail the other, and the two balance exactly.
- Unless she's sitting, the tail moves toward where it's sent, promptly and never past it. It lends her 36° at a full curl, and takes all of it back as it straightens. Each step of a trim asks for 3° more, up to that 36°.
- Where the tail is sent changes neither the heading that she'd have with it straight nor, if she stays up, her spin.
- Her spin on the ground dies away unless a key steers her that way. It's never over 4° in a tick, even as she sits down.
- She sits only in the center, and her pose is then fixed until she gets up.

These are only tested:
- She gets up, leaps and sits when she's told to. Landing on the brakes takes off more than half her speed.
- Holding the tail out slows her. Among the eggs, it's her only way to turn on the spot.
- A steering key that was pressed in a leap has first call on the tail, and Q and E come next. Otherwise it goes where the pointer, a finger or a trim last sent it.
- A trim starts from wherever the tail was being sent. It stays until Q, E, a move of the pointer or a finger's drag takes over, or she next leaves the mound. Z and C do nothing while she sits, or while another key has the tail.
- A pause keeps her tail, any trim and any held keys. The tail straightens if the pointer moves over the menu, unless a key or a trim has it. Leaving the window lets go of everything.

### Steering in a leap

In midair she has nothing to push against, so a steering key or button borrows the turn from her tail.

These are proved:
- A steering key that's pressed and held in a leap sends the tail right out, unless the opposite key is down too. It moves nothing else in midair, so it adds no spin and its turn is paid back.
- That key keeps the tail until it's let go, or the opposite key is pressed in a leap. No key takes the tail on the ground, and until one is pressed in a leap, this steering changes none of the controls.
- If she isn't already spinning the other way and the opposite key isn't down, she never swings back while the key has the tail. Unless she's sitting, she then turns at least 3° a tick until she has borrowed 24°.
- Two leaps that begin at the same spot, with the same speed and course, keep the same line, whatever keys are held and whatever she catches. They land in the same tick and on the same spot, by a cliff or a boulder too.

These are only tested:
- From a straight run, the key turns her over 30° within a quarter of a second. A quick tap counts, and she can land on the brakes and sit.
- The key's hold lasts through the landing, a sitting, a pause or another leap. On the ground it steers her feet as well. Letting go pays the turn back, in the air or on the ground.
- A key that has been down since before she took off doesn't take the tail, and nor do its repeats. It does cancel the opposite key, and letting go of one of the two gives the tail to the other if that was pressed in the leap.
- An opposite key that's pressed after she has landed only cancels her feet's turn.

### Looking ahead

An egg's **outlook** is what would become of it if she sat down now, with the cover that its tag shows, and stayed until the next noon, or the rains if they come first. At 12:00 exactly, the next noon is tomorrow's. Her belly empties as usual. Looking ahead works on copies of the eggs, and changes nothing in the season.

| The tag says | By then |
|-|-|
| hatches | It would hatch. |
| freezes | It would be lost to the cold. |
| too late | The rains would take it. |
| frail | It would still be waiting, with at least half of the harm that would kill it. |
| safe | It would still be waiting, and not frail. |

These are proved:
- If she sits down with the cover that a tag showed, and neither gets up nor eats, the outlook stays the same and comes true. An egg that freezes does so at the very minute that was given. This proof leaves out a stolen egg.
- Once the season has begun, the hint warns of freezing exactly when she's in the center, sitting or not, an outlook is "freezes", and there's no warning of the thief or of her speed. It names the first egg to freeze, that egg's minute and the number of others. A tie goes to the first in the ring.
- That warning sends her to eat exactly when no egg would freeze with her belly full now.
- An egg needs cover exactly when it would freeze by the next noon if it lay bare. One that doesn't need cover won't freeze by then, whatever pose she sits in.

These are only tested:
- The warning is shown as urgent, and reads "Amber would freeze at 07:27, and 4 more by noon." It goes on "Go and eat." or "Try another heading." The rest of the advice is only tested too.
- A screen reader is given the hint afresh only when more than its time of day changes. It then gets all of it, with the time as it is at that moment. The hint on the screen always has the present answer.
- The dial puts a snowflake beside each egg that needs cover, wherever she is, and that egg's spoken label ends "needs cover".

### The record

These are proved:
- The record has one line for each egg, with its own name, the words for its own fate, and the time of that fate. A line is marked as hatched, and says 100% grown, exactly when its egg hatched.
- As 03:00 strikes, the season gains a plan of that night. It has the cover that warmed each egg in that minute, whether she was sitting, and each egg's fate afterward, so one that hatched or froze in that very minute no longer waits. No plan is added at any other time, and none ever changes.
- The record lists just the nights whose 03:00 was reached, with each plan that the season has. A plan's count of covered eggs is of the waiting ones that were at least half covered.

These are only tested:
- Each egg's other figures, its chart and the news of it agree with a separate tally of whole seasons.
- A return is counted each time that she sits after leaving the mound.
- The plans are drawn below the twelve lines, with her feathers if she was sitting. "Night 2: covered 6 of 12" counts out of all the eggs that waited. If she wasn't sitting, it says "Night 2: she was up".

### Keeping a season

It's proved that writing the mother and the eggs down and reading them back changes neither her place, heading, tail and spin, nor any egg's warmth, growth or fate.

It's checked on every read that a kept season meets all that the proofs assume. It also has to have its own scrub's land, and figures and plans that fit its clock and each other. If it doesn't, or can't be read, the title says so and offers a new season.

These are only tested:
- The browser keeps your best score, the sound setting and one season with its plans. That season is kept from when she first gets up, however long the clock waited, and then once a second. Waits of over a day are estimated, and not played out.
- After a reload or a closed tab, the title offers "Carry on" first, with that season's scrub number, day and time, whatever the address says. If the season was over, it offers "See the last record" instead.
- Carrying on opens the whole season paused, just as it was left, and it then goes exactly as if you had only left the window. The picture isn't kept, so the camera opens settled on her, and footprints, dust and news are gone.
- A season that was kept before there were plans still carries on, or shows its record. Its earlier nights say "Night 2: not recorded".
- "Begin the season" and the record's buttons replace the kept season only when she first gets up in the new one. With two tabs, the one that was played last is kept.
- Once she has got up, "Start over" asks first. Declining is the default, and goes back to the pause menu. Agreeing forgets the kept season, unless another tab has been played since this one was last played or carried on, even in the same scrub. Before she has got up, it neither asks nor forgets.
- With storage full the game still plays, and whatever was last kept stays. Neither that nor a damaged season harms the best score or the sound setting.

### Screens and fingers

All of these are only tested, as is all that's drawn. The layout holds on screens from 320 by 568, either way up, and the tests try many such sizes.
- Whenever she's in the center, each waiting egg's tag shows its name, its cover and, in lettering as large, its outlook. The tags are wholly on the screen, and clear of the panels, the buttons, the signs and each other, with or without touch. The nest is drawn smaller if it has to be, but the lettering isn't.
- The signs for home and the thief show when their target is off the screen, or a panel or a button hides its middle. The slits beside the panels count as hidden, so that a sign doesn't blink. The signs are in the clear too, whichever way they point.
- On a phone, each egg's figures and chart fit in 100 pixels of the record, and the plans fit too.
- On a touch screen, nothing of the record can be pressed where the five buttons were until it's scrolled. So a tablet has "New season" under the heading.
- Pause, Sound and "Resume" take a tap once, whatever other fingers are down. Pause is within reach with the browser's text at up to twice its size.
- A pinch enlarges the title, the menus and the record. If play begins while the page is enlarged, a pinch anywhere shrinks it again. Fingers that land on a game that's showing whole can't enlarge it.

## Limits

- If her tail is already right out on one side, a steering key turns her no further that way in a leap. If she took off spinning the other way, she can swing back, and may never turn the key's way before she lands.
- A steering key that's pressed in the same frame as Space counts as down before she took off.
- P and M go by their letters, and the other keys by their places on the keyboard. Escape pauses on any layout.
- A thumb must lift to change buttons. A touch screen whose main pointer is a mouse has none of the five.
- A zoom isn't undone by itself when play resumes.
- Fingers that have been down since the page could be zoomed can still zoom in, until they lift.
- Passing news may cover the name tags. Enlarged text may hide them, and the record may scroll sideways.
- "Try another heading" doesn't promise that any heading would save the eggs. The warning says "by noon" on the last night too, though the rains come first.
- A crash may lose the last two seconds of play. A kept season takes about 25 KB at most, and an edit to it that passes every check isn't noticed.
- With storage full, "Start over" leaves an earlier season that this tab never kept or carried on.
- Stet's pages are experimental, and the game has been tried only in Chromium, with its emulated touch. Nobody has tried a real phone or a screen reader, or listened to the sounds, though a test checks that no note is doubled. The difficulty was tuned with the autopilot rather than with people.
- The tests tell a tag's word by its color, and take its width from a wide font. No test checks the colors of the record's rows.

## Working on it

    stet prove           # proves the claims
    stet test            # takes some minutes, since tests play whole seasons in Chromium
    stet test --scripts  # also runs test/, which zooms the built page and enlarges its text

The code is in site/src:
- rules/ is the simulation. Start at season.stet, and at promises.stet, which states what a tick is proved to do. Claims, spec functions and the tests' models restate the code on purpose, numbers included, so keep them apart from it.
- draw/ paints the canvas, starting at picture.stet, and views/ has the panels and screens. site/style.css names the kinds of screen, and has what each one changes.
- game.stet holds the state and the frame loop, and input.stet turns keys and pointers into controls. keeping.stet decides when the browser keeps a season, and rules/snapshot.stet turns one into text and back.
- A module's tests are beside it, under its own name. layout.tests, leaping.tests and looking_ahead.tests each span several modules. What tests share is in testing/, where seasons.tests has the seasons that they borrow.

The page uses Stet's look, icons, dialog, toasts, shortcuts and data_table. It leaves the shortcuts widget for the keys that move her or trim her tail, and for the list of them, because that widget hears presses and these keys are held.
