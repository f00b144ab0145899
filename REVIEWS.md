# Reviews

## 2027-01-09, after the lap of honour (352bb7e)

One small bug was found, in the layout. None was found in the rules, the results or the saved stars.

### Bug: on a phone held sideways, the lap's announcement pushes the result out of view

- **Input.** In a window of 750 by 342, open `/?draw=87`, start the County Championships in Fair, and give no orders. Chen and Lund share the 800 m at 54.9 s.
- **Right answer.** "Won by Chen and Lund with 2:01.29. 2 personal bests!" can be read. The ticket says that the lap's announcement "mustn't push the result out of view", and README.md says that "the result stays in view".
- **What it did.** The announcer shows "Zuri Chen and Greta Lund take a lap of honour." Below that, "Won by Chen and Lund with" has almost faded out, and the line with the time is cut off. The track's card has moved on to the 400 m, so the time shows nowhere until the sheet. At 740 by 300 the whole sentence is cut off. With one winner (draw 3, at 54.7 s, 750 by 342) the time can be read, but the second line has almost faded out.

### For the owner to decide

- **Without the announcer's screen, only a meet's last race shows its winning time during play.** That screen is hidden at 390 by 700, and also at 1024 by 768 and 1280 by 900. At the County Championships on draw 3, at 54.7 s, all that shows of the 800 m's result is "3 PBs!" and "Lap of honour: Diallo". A winner who takes no lap isn't named at all.
- **A winner can be round later than the ticket says, or lose her lap to a javelin.** At Club Night on draw 3, wave the javelin in at 52.0 s. Tam waits at the line, and is round at 68.2 s and not 67.1 s. In 6,000 random meets the wait was never over 1.1 s, and twice it cost a winner a lap that would have beaten the storm. README.md gives this rule, but the ticket doesn't.
- **A lap holds a thrower while her fifteen seconds run.** At Club Night on draw 3, with no orders, Tam's lap holds Chen's javelin for about 3 of her last 5 seconds. Warm up still saves her. A race does the same, but the marshal can hold a race, and can't hold a lap.

### What was tried

- **The rules,** in 6,000 meets across every programme and weather, played by random buttons and letters, with and without the assistant. Every meet ended, nothing panicked, and no order that a button or a letter offered was refused. Nobody was in a danger area even between ticks, every race was called when its green line said, and just the right winners took laps, apart from the two above.
- **The built page,** in Chromium, with real clicks and keys: some twenty window sizes, keys after a clicked button has gone, each way out of a pause, a pause after the last mark, and draws that are zero, negative, huge or not numbers. With storage full or blocked, the sheet still comes up, and the page says that it couldn't save.
- **A Stormy Grand Final's sheet,** read against its marks, and looked at on a phone and in its print styles.
- **Planted slips,** in a copy, to see which ones the claims let through. README.md now says that those parts are only tested.

Sound, real printing and other browsers weren't tried.

## 2027-01-09, a second look at the same code (dae376f)

No new bug was found. The one above is still open.

### For the owner to decide

- **The keys suit only a QWERTY keyboard.** They go by the character typed, and not by the key's place. With a Russian layout, the Q key warms up nobody and the P key doesn't pause. On a French one the key under the 1 chooses, where the briefing says that it warms up, and the numbers need Shift. These were simulated key presses.
- **On a phone held sideways, the Grand Final's track card is off the screen.** At 750 by 342, its button and 16 of the 20 athletes' rows need scrolling, so most countdowns can't be seen. At 667 by 375 it's the button and 12 rows. README.md promises only 390 by 700.
- **A few long notes don't fit their buttons.** At 1280 by 720 with five cards, the ends of "The long jump measurer is due through" and "Won by Marsh and Kaya with 2:00.56" are cut off.

### What was tried

All but the last were on the built page, in Chromium.

- **The proved rules, as the page runs and shows them,** in 204 meets of random buttons and letters, across every programme and weather, at 1280 by 720, 390 by 700 and 375 by 667. Nobody else was ever drawn in a closed area. Each wave let in the athlete whom its button named, and in the field a personal best came just when a sparkle met gold. Each sheet's places, ties, attempts and count of personal bests were worked out again from its marks, and agreed with it. So did the announcer and the saved stars. At 390 by 700 every button and row stayed in view.
- **Doing things twice.** A double click or tap on Start or Resume gives no order, even with a station's button or sign beneath it. Holding Enter on a station's button presses it once.
- **Saved stars,** with meets in two tabs at once, and with a record that's cut short, empty or of the wrong type. Neither tab lost the other's stars. A damaged record is set aside, and the game starts with none.
- **Printing** a Stormy Grand Final to PDF, on A4 and on Letter, and its sheet on screens from 320 to 810 wide.
- **Sound,** by counting the tones that are started. Mute stops them, even with storage full or blocked.
- **Taps** on every name, Warm up and Fetch on a phone, the three paces against a real clock, and 40 minutes of the title's meet on a hurried clock.
- **Three stars beyond the tested draws.** The assistant earns them on each of draws 20 to 319, in every meet and weather, though it was allowed up to an order a tick.

Nobody listened to the sounds. Other browsers, real phones and screen readers weren't tried.
