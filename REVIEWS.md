# Reviews

## 2027-01-09, of 25f87ac

I read the rules, the claims and the page's code, and played the page in Chromium by keys, pointer and touch.

- **Steering:** from a straight run, against a spin, with the tail already out, with both keys, late in a leap, and through a second leap. In 1,500 ticks of random keys on the page, no tick in midair gained spin, and the three counts always made twelve.
- **Keeping:** reloads, two tabs, a long wait before she gets up, and scrub numbers that are negative, huge or not numbers. In 150 whole seasons of the autopilot mixed with random controls, with thefts and tramplings, the season read back at every second.
- **Menus and the record:** rapid pausing, a key let go while "Start over?" is up, sorting the record, small phones and enlarged text.
- **Not tried:** other browsers, real phones, a screen reader or the sound.

### Bugs

**1. A long wait before she first gets up loses the season, or its record, at the next reload.**
- **Input:** open `/?scrub=1` and choose "Begin the season". Leave the window in front for 12 minutes and 5 seconds, while the hint says that the clock waits. Press ↑, wait five seconds, press P and reload.
- **Right answer:** "Carry on", with "Scrub no. 1, Day 1, 07:15". README.md says that the browser keeps a season from when she first gets up, and refuses only one that can't be read or that the rules don't allow.
- **What it did:** the title said "Your last season couldn’t be read.", and offered only "Begin the season". Nothing had warned of it in play.
- **A shorter wait loses it later.** Wait 10 minutes, get up, sit at once and stay until the record. After a reload the title says the same, in place of "See the last record". With a wait of 9 minutes, that record came back. The autopilot's season in scrub 1 was refused from Day 6 after a wait of 8 minutes, and from Day 3 after one of 10.

### For the owner to decide

README.md allows each of these, or names the gap, but they could hurt a player.

1. **Steering against a spin swings back, or never turns her that way.** Sprint, hold ← for half a second and leap. A tenth of a second later, change to → and hold it. She turns 14° right, and then 26° back to the left with → still down. Do the same from a turn on the spot in the open, and she doesn't turn right in the air at all, but 72° further left. The ticket asks that → turn her right and that she not swing back, while the spec forbids adding spin. Should her feet stop her spin as she takes off? That would change the ticket's case 6.
2. **A steering key does nothing in a leap if the tail is already out on that side.** With the pointer resting at the window's right edge, → in a leap turned her 0°. That's the dead key that the ticket complains of.
3. **"Start over" in an old tab erases another tab's season.** Get up in scrub 1, and pause. In a second tab, play scrub 7, pause, and close it. In the first, choose "Start over" and agree to "This season and its eggs will be forgotten." After a reload there's no "Carry on": scrub 7's season is gone, though it was played last and the question didn't mention it. Should it forget only its own?
4. **Enlarged text hides name tags.** On a touch screen at 390 by 664, with the browser's text at 24 px in place of 16, begin and tap Run. The hint covers Grit's and Fern's cover and outlook, and the Sound button covers Kit's name. At 20 px all twelve were clear.

Two smaller things, on which README.md is silent:
- A thumb that slides from the ← button to → without lifting goes on steering her left.
- In a window of 1280 by 720, the record has to be scrolled sideways to see the end of its charts.
