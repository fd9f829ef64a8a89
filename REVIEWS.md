# Reviews

## 2027-01-09, of 25f87ac

I read the rules, the claims and the page's code, and played the page in Chromium by keys, pointer and touch.

- **Steering:** from a straight run, against a spin, with the tail already out, with both keys, late in a leap, and through a second leap. In 1,500 ticks of random keys on the page, no tick in midair gained spin, and the three counts always made twelve.
- **Keeping:** reloads, two tabs, a long wait before she gets up, and scrub numbers that are negative, huge or not numbers. In 150 whole seasons of the autopilot mixed with random controls, with thefts and tramplings, the season read back at every second.
- **Menus and the record:** rapid pausing, a key let go while "Start over?" is up, sorting the record, small phones and enlarged text.
- **Not tried:** other browsers, real phones, a screen reader or the sound.

### Bugs

**1. A long wait before she first gets up loses the season, or its record, at the next reload.**
- **Input:** open `/?scrub=1` and choose "Begin the season". Leave the window in front for 12 minutes and 5 seconds, while the hint says that the clock waits. Press ↑, wait five seconds, press P and reload.
- **Right answer:** "Carry on", with "Scrub no. 1, Day 1, 07:15". README.md says that the browser keeps a season from when she first gets up, and refuses only one that can't be read or that the rules don't allow.
- **What it did:** the title said "Your last season couldn’t be read.", and offered only "Begin the season". Nothing had warned of it in play.
- **A shorter wait loses it later.** Wait 10 minutes, get up, sit at once and stay until the record. After a reload the title says the same, in place of "See the last record". With a wait of 9 minutes, that record came back. The autopilot's season in scrub 1 was refused from Day 6 after a wait of 8 minutes, and from Day 3 after one of 10.

### For the owner to decide

README.md allows each of these, or names the gap, but they could hurt a player.

1. **Steering against a spin swings back, or never turns her that way.** Sprint, hold ← for half a second and leap. A tenth of a second later, change to → and hold it. She turns 14° right, and then 26° back to the left with → still down. Do the same from a turn on the spot in the open, and she doesn't turn right in the air at all, but 72° further left. The ticket asks that → turn her right and that she not swing back, while the spec forbids adding spin. Should her feet stop her spin as she takes off? That would change the ticket's case 6.
2. **A steering key does nothing in a leap if the tail is already out on that side.** With the pointer resting at the window's right edge, → in a leap turned her 0°. That's the dead key that the ticket complains of.
3. **"Start over" in an old tab erases another tab's season.** Get up in scrub 1, and pause. In a second tab, play scrub 7, pause, and close it. In the first, choose "Start over" and agree to "This season and its eggs will be forgotten." After a reload there's no "Carry on": scrub 7's season is gone, though it was played last and the question didn't mention it. Should it forget only its own?
4. **Enlarged text hides name tags.** On a touch screen at 390 by 664, with the browser's text at 24 px in place of 16, begin and tap Run. The hint covers Grit's and Fern's cover and outlook, and the Sound button covers Kit's name. At 20 px all twelve were clear.

Two smaller things, on which README.md is silent:
- A thumb that slides from the ← button to → without lifting goes on steering her left.
- In a window of 1280 by 720, the record has to be scrolled sideways to see the end of its charts.

## 2027-01-09, second review, of d99ac82

No code has changed since the review above, so all of it still stands. I looked where it didn't, with the built page in Chromium. Touch was Chromium's emulation.

- **Touch:** pinching, two fingers at once, tablets, a touch screen with a mouse, and the title, the menus and the record on eight sizes of screen.
- **The browser:** 30 to 240 frames a second, windows from 200 by 100 to 5120 by 1440, forced colors, blocked storage, and killing it in play and just after "Start over".
- **Doing it twice:** double clicks on "Carry on" and Pause, a held Escape, and keys while "Start over?" is up. Also Caps Lock and other keyboard layouts.
- **Whole seasons on the page:** six, with random keys, pointer, resizes and reloads, and each out to the cliffs. None raised an error, the counts always made twelve, and each record was the same after a reload.
- **Gaps that README.md names:** in ten million random poses, on a copy of the geometry in C, one egg was always bare and a second was never over 24% covered. The thief reached each of the twelve eggs in 300 scrubs without sticking. At three times when the hint said "Try another heading", some heading did save every egg.
- **Not tried:** other browsers, real phones, a screen reader or the sound.

### Bugs

**1. Zooming in on a menu leaves the game zoomed in, with no way to zoom out, while the clock runs.**
- **Input:** on a touch screen at 390 by 664, open `/?scrub=1`, begin, tap Run and then Pause. Spread two fingers on the instructions to enlarge them (I had 2.8 times). Drag "Resume" into view, and tap it.
- **Right answer:** the whole game shows, or a pinch brings it back. The menu let the player zoom in, and README.md says that a touch screen has buttons for the keys, and that the tags are wholly on the screen.
- **What it did:** play resumed with only the dial on the screen. She, the tags, the five buttons and Pause were all off it. Pinching, dragging and a double tap changed nothing. She stood over her bare eggs as the clock went on, from 06:19 to 22:45 in about a minute in one try. The way out is to leave the tab, which pauses, and then pinch on the menu.
- A zoom on the title sticks in the same way after "Begin the season". Even 1.14 times left most of Run off the screen.

**2. Pause and Sound ignore a tap while another finger is down.**
- **Input:** on the same screen, begin and hold Run with one thumb. Tap Pause with the other.
- **Right answer:** the game pauses. It's played with a thumb held down, a phone has no P, and README.md says that a pause keeps any held keys.
- **What it did:** nothing, three taps in a row, and she ran on. It's the same for Sound, and for Pause with a finger resting on the sand. Leap does work with Run held, and Pause works once every finger has lifted.

### For the owner to decide

1. **On a tablet, "New season" appears just where Run was, and two taps erase the record.** At 1024 by 768 with touch, keep tapping the middle of Run as the season ends. After two seconds of "The season is over.", the record showed for about a second. One tap then began a new season, and the next got her up, which replaced the kept one. After a reload there was no "See the last record". "New season" is under Brake too, and "Same scrub again" is under Leap, also at 1180 by 820. Holding Run does no harm. The keyboard is guarded against a late leap, so should thumbs be?
2. **A touch screen has no buttons if its main pointer is a mouse or a trackpad.** With Chromium set to report both, as a laptop with a touch screen does, the five buttons weren't shown. So fingers alone can't get her up. README.md says only that "A touch screen has buttons for the keys".
3. **Space and then → within one frame leaves → dead for that leap.** Stand in the center, press Space, and press and hold → before the next frame. She turned 0°, against 36° with → one frame later. It counts as down before she took off, but a player who presses both together will get one or the other by chance.
4. **P and M do nothing on a Russian keyboard layout, though W gets her up.** Nor does P on a Greek one. On BÉPO, the key in E's place pauses, and doesn't swing her tail. Escape pauses on any layout. Should P and M go by their places, as the other keys do?
