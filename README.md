# One Field, Every Event

This is a game about keeping a track meet on schedule in a stadium that's too small. The hammer lands where the javelin does and clips the long jump pit, and two run-ups cross the track. You're the field marshal, who says when each athlete may go. A meet takes from a minute and a half to three and a half, and ends in a results sheet that shows whose best effort your timing made possible.

## Run it

The game is a web page of HTML and SVG, written in Stet. Stet's pages are experimental, and this one has been tried only in Chromium.

    stet run --watch    # serves it at http://127.0.0.1:8080, and needs Node 22.15 or later
    stet test           # runs the tests, and with --scripts also those that need Python 3
    stet prove          # proves the claims
    stet release        # writes the site to site/dist

## Play a first meet

Each station has a card with one button, which does whatever is needed next. You can click the button, click its sign on the field, or press its number. The stadium's clock gains a minute for each second of play. P pauses, and the pause screen has a gentler pace and a brisker one.

1. Open http://127.0.0.1:8080/?draw=3. A draw's number always brings the same athletes, so you can compare results with a friend.
2. Click **Club Night**, and then **Start the meet**. The hammer's button says "Wave in Moreau", and that it's too soon.
3. At 14:03 that button turns gold, because Moreau is at the peak of her warm-up. Press **1** before 14:12. While she throws, the javelin's button says "Chen is held", since the two events share their ground.
4. When the hammer's button says "Send the measurer", press **1** again.
5. A few seconds later, "65.28 m PB!" floats over the field. You've given Vera Moreau a personal best.

Now do the same at every station at once, and finish by 15:30.

- **Wave athletes in on gold.** Each athlete's lane shows their peak sliding toward a line, which marks the present.
- **Look for sparkles.** A sparkle means that the athlete's next attempt is a personal best, if it's taken at a peak.
- **Choose who goes next** in a field event by clicking a name on its card, and click it again to drop the choice.
- **Send out measurers** after each valid throw or long jump.
- **Hold races.** A race starts itself once it's time and its runners are there. Hold it to let a jumper go first, or to put the gun's green line inside the runners' peaks.
- **Fetch** athletes who have two events, and wear two colors. They walk across the infield, and hold up whatever they cross.
- **Warm up** anyone who's cooling. An athlete who's left stone cold for fifteen seconds of their turn withdraws, and their row on that card counts those seconds down in red.

There's a star for losing nobody, one for also finishing on time, and one for three quarters of the personal bests. When Club Night seems easy, try the two larger meets, or pick Windy or Stormy in the briefing.

## What is proved, and what is only tested

Stet proves these things for every draw, whatever the marshal does:

- From the moment that an athlete is waved in until the throw or jump lands, nobody else is in its danger area.
- Nobody gets an extra attempt, and a meet can't end while anyone who's still in is short of one.
- Nobody withdraws until fifteen seconds have been counted against them.
- Each athlete is placed behind just those whose marks beat theirs.
- No throw, jump or race is planned to run into the storm, and no event counts a wind-aided jump as a personal best.

The proofs cover what the game decides, and not how the page shows it. So every word, figure and drawing on the page is only tested, as is which order a button or a key gives. The stadium's geometry and the stars are only tested too. No test listens to the sounds or looks at a printout.

Nor do the proofs show that the game never panics or hangs. That's only tested, by playing whole meets well, carelessly and at random. The game checks as it runs that indexes are in range, that the runners who are called or sent on a lap have safe routes, and that nobody fouls in a race.

The rest of this page has [the rules in full](#the-rules), with just what's proved of each, then [the fine print](#the-fine-print) and a guide to [the code](#the-code).

## The rules

An order is anything that the marshal does, such as a wave or a fetch. A tick is one step of the clock, a tenth of a second.

### Holds

An attempt is held while anyone is in its danger area, or is on a route which enters it before the attempt would be over. So a high jump can fit between two laps of a race, and runners count from the moment that they're called to their marks. A measurer who's sent under a throw waits until it's safe.

- It's proved that everyone else is outside the area at every tick, from the wave until after the landing. No order or tick opens it early, cuts the attempt short or loses track of anyone. Two attempts never share ground, and nobody starts one whose own route would cross another. Only those dangers and the storm hold an attempt.
- It's proved that a throw or a jump gets onto a card only by a wave, which lets in one athlete who's due and at the bench. If such an athlete is there and the last attempt is done with, only a hold refuses a wave. A refused order changes nothing.
- Only tests check the geometry of the areas, an attempt's planned times and landing, that everyone is tracked from the start, and that nobody jumps from place to place.

### Attempts

Every athlete gets exactly the allotted attempts, unless they withdraw. A foul uses one up. A round can be taken in any order, and a race is a single attempt.

- It's proved that nobody gets more, or gets more than one attempt ahead of someone who's still in, and that no meet ends with anyone still owed one. No order or tick changes an event's entrants or allotment, removes an attempt, alters its mark or makes it unmeasured. A withdrawal stands, and no attempt follows it.
- Only tests check the entrants and allotments that a meet starts with, when a mark gets measured, that a meet can be finished after any orders, and that each timetable can be kept.

### Marks and warm-ups

A mark comes of what the athlete had in them, and of the marshal's timing. Missing the peak costs 2% to 12% of it, and being far off it can cause a foul. Every entry has one attempt in it that's a personal best, but only at a peak, and in the javelin or the long jump only in calm. A fresh warm-up takes six seconds.

- It's proved that no mark is better than what the athlete had in them for that round, and one that's recorded as at a peak is all of that, give or take a gust's 2%. A throw or a jump goes by the warm-up at the wave. Anyone who has an attempt to come and is past their peak can be warmed up, unless they're on their marks.
- Only tests check the six seconds, what missing a peak costs, that no athlete needs more than a peak to avoid a foul, and that a personal best needs one.

### Choosing

The marshal can choose who goes next in a field event, even during another's attempt or its measuring. An event has one choice at most, and its button, sign and number are then about that athlete. With no choice, they take whoever is at a peak, or else was ready first.

- It's proved that an athlete can be chosen just when it's their turn and they're standing still at that event. Choosing them again drops the choice, and neither changes anything else, such as a warm-up or the fifteen seconds. Nothing else makes a choice, or brings one back. Unless it's dropped or replaced, it ends just when that event has a wave, or the athlete is fetched or withdraws from that event. While they're at the bench, a wave lets in them or nobody. A choice gets nobody past a hold, out of turn or an extra attempt.
- Only tests check that a chosen athlete stays at the bench, and who goes first with no choice.

### Withdrawals

An athlete withdraws from an event after fifteen seconds of being stone cold on their turn in it. It's their turn when nobody who's still in has had fewer attempts. In a race, the gun also has to be due, and the races before it over. The seconds stop while they're on the move, and start again from nothing with an attempt or a fresh warm-up. An athlete with two events has fifteen seconds for each.

- It's proved that no order withdraws anyone, and a tick does so only once fifteen seconds have been counted for them in that event. The count is nothing at first and after each new warm-up. It gains at most a tick at a time, and only while they're stone cold, standing still and on their turn, leaving earlier races aside. They have a countdown just when the count has begun and they have an attempt to come, and it's the seconds that are left, rounded up.
- Only tests check that a runner's seconds wait for earlier races, that an attempt brings a new warm-up and the clock otherwise leaves it alone, and that the count does run and end in a withdrawal.

### Races

The race that's drawn is the one on the sheet. It's planned at "on your marks" and timed at the gun. The gun's green line allows for the storm and for runners who are walking to the race, but not for one who's still to be fetched. A race shows in the "Ground in use" lanes only once it's called to its marks, since until then it can move.

- It's proved that no runner who's at the race and still in it gets a new warm-up from the call until the tick before the gun.
- Only tests check that a run goes by the warm-up at the gun, that nobody is fetched from their marks, that the gun goes at its green line, and that each runner crosses the line at their time.

### Rankings

Rankings use the best valid mark, with ties settled by the next best, and the sheet says when that happened. Any further mark beats having none. Athletes whom nothing separates share a place, and one who withdraws keeps their marks. The high jump is ranked in this way too, and not by countback.

- It's proved that places follow this rule, going by the measured marks on the card, with the lower time the better. The sheet has just one row for each entrant, in order of place, with their own name, place, attempts, best mark and withdrawal.
- Only tests check that no two entrants share a name, and what the sheet says of ties, best efforts and who would have won.

### Gusts

Fair weather is calm, Windy has gusts, and Stormy has gusts and a storm. Below, d is the last digit of the draw's number. A gust or a storm includes the moment that it begins, and not the moment that it ends.

A gust lasts 5 s. The first begins at 5 + d seconds, and another every 17 + d. A javelin that's waved in during one loses 2% of the mark that it would have had, and a long jump gains 2%, rounded down to a centimetre. A foul stays a foul, and other events are unaffected. Gusts show in those two events' lanes. Their buttons still wave, but are never gold, and say how long the gust has left, unless they're saying why they're held.

Such a long jump is wind-aided, and is written like "6.47w". It counts for places and ties. It's never called or counted a personal best, and doesn't cancel one made in calm. A best that was made both in calm and in a gust has no w. The sheet blames the gust for a best effort that was at a peak but in a gust, and otherwise blames the timing. "Would have won" assumes peaks and calm.

- It's proved when the gusts come, which attempts are recorded as in one, what that does to their marks, that the record is never altered, and that those buttons aren't gold. An event counts a personal best for just those who have a measured mark that beats their old one and isn't wind-aided. Nobody else's row on the sheet credits them with one, and just those throws and jumps are picked for the announcer's fanfare.
- Only tests check the announcer's words, the sheet's list of best efforts, adding up the events' counts for the star, where the w is written, and when the sheet blames a gust.

### The storm

The storm begins at 40 + 3d seconds, lasts 15 s, and puts closing time back by 15 minutes. It shows in every card's lanes and on the timetable, and the buttons name the lightning. No throw, jump or race is under way at any moment of it. Until it has passed, a throw or a jump is held unless it would be over before the storm begins, and a race isn't called unless every runner would finish before then. A finish is rounded up to a tick.

A measurer who's sent or an athlete who's fetched during the storm sets off when it ends, and anyone already sent carries on. Choosing, Warm up, and holding or releasing a race work as usual. Warm-ups wear off too, but nobody's fifteen seconds run. Nor do a runner's for their race, at any moment when the storm would keep it from being called, even if it's held or a runner is missing too. They then go on from where they stopped.

- It's proved when the storm comes, that nothing changes the weather, and that whatever is waved in or called is planned to miss the storm. Lightning holds a throw or a jump just when it wouldn't be over in time. During the storm nobody withdraws, and nobody's fifteen seconds gain.
- Only tests check that every runner is home by a race's planned end, that no race is kept back which would fit, the rest of what's said of the fifteen seconds, who sets off when, and closing time. On draws 0 to 19, they also check that three stars can be earned in each meet in each weather.

### The lap of honour

Only a runner who's placed first in a race takes a lap of honour. She takes none, then or later, if she has an attempt to come in another event, or if the storm would begin before she's round or just as she is. No gun waits for a lap, and nor does the end of the meet.

As the result is announced, she sets off from wherever she is, with no order from you. She's at the finish line 1 s later, jogs once round in her own lane in 14 s, and walks back to her seat. She carries a flag over her head until she's round, and dips it in the outer lanes of the back straight, where the top of the drawing would cut it off. Runners who share first place go round together, and the announcer names them in one line.

A lap holds the javelin's and the high jump's run-ups as a runner does. If she'd run into an attempt that's already under way, she waits at the finish line until her way will be clear, and then takes her 14 s. That happens when a javelin is waved in just before the result, and costs her about a second at most. If the wait would keep her out until the storm, there's no lap.

- It's proved that a race has one lap at most, which is awarded with its result or never, and is never altered. It goes once each to just those who are placed first and are found to have no attempt to come. It's no attempt, changes no mark, place or warm-up, and is never due to be under way in the storm. If no throw or jump is under way and the storm allows, they do get it, and it's due to end 15 s later. The proofs about danger areas cover a winner on her lap.
- Only tests check that a lap is considered at every race's result, finding a winner's other event, that she gets her lap when a throw or a jump is under way, and all of the running of it.

## The fine print

### Picking the weather, and what's saved

The briefing starts at Fair, unless the address names another weather, as in `?draw=3&weather=stormy`. The weather is fixed once the meet starts, and the sheet names it. "Same athletes again" keeps it, and going on to the next meet doesn't.

The browser remembers your stars for each meet in each weather, and those that were saved with no weather are Fair's. A reload keeps only the stars and the mute setting, and not the meet or its results sheet.

### Keyboards

Besides its number, each station has the three letters that are under that number on a QWERTY keyboard: Q A Z, W S X, E D C, R F V and T G B. The track is the last station, so at Club Night it has R F V.

| Letter | What it does on that card |
|-|-|
| Top | It warms up one of those whose Warm up button shows. Those whose turn it is come first, then the one whose peak ended longest ago, then the highest on the card. |
| Middle | It steps the choice down the card, through those who can be chosen, and drops it after the lowest. On the track it does nothing. |
| Bottom | It fetches the highest athlete whose Fetch button shows. |

A card that's wide enough to show its number also shows each letter on the Warm up or Fetch button that it would press. Where there's nobody for it, a letter changes nothing. The letters work only while the meet is playing, once for each press, with or without Caps Lock, and not with Ctrl, Alt, Meta or Shift.

A key that types a letter from A to Z, or a digit, goes by what it types. Any other key counts as the letter or top-row digit that a US keyboard has in its place, unless Shift, Ctrl, Alt or Meta is held. That includes P, to pause and to resume. So a Russian keyboard plays as a US one does, and a French one's numbers need no Shift. But on a French keyboard some letters aren't under their numbers: the key under the 1 types A, and so it chooses.

The order in which athletes are picked for a warm-up is proved. Only tests check that the top letter warms up the one who's picked, and whom the other two letters pick. Other keyboards are tested by simulated key presses, in six layouts.

### Screens

Every station's button, every athlete's row and the whole stadium are in view without scrolling on an upright phone of 390 by 700, and on one held sideways at 667 by 375, 750 by 342 or 844 by 390. That's promised only at those four sizes. Any other window may scroll, even a larger one.

On those phones the stadium is drawn smaller to make room, so go by the cards and not by the signs. Warm up and Fetch leave the line that marks the present uncovered. On the narrowest cards, a countdown takes the place of that athlete's best mark. A narrow screen has no room for the timetable, so in Stormy it gets a bare strip of it under the clock.

A button's label and note show whole, with any names. A rare long one, such as a win that three share, makes its button taller.

A race's result, with each winner's surname and the time, shows at the top of the window for 5 s of play, or until the sheet comes up. That's so with or without the announcer's screen, whatever else is announced. On an upright phone it takes the place of the minutes left and the attempts to go.

All of this is only tested, at the four phone sizes. Results and buttons' words are also tested at 740 by 300, 1024 by 768, 1200 by 720, 1280 by 720, 1280 by 900 and 1366 by 768.

## The code

It's all in site/src.

- rules/ has no vars or views. ground.stet keeps people out of danger areas, scorecard.stet counts attempts, ranking.stet says who beats whom, and weather.stet says when the gusts and the storm come. meet.stet and its parts in meet/ put them together, with the claims that every order and tick has to keep. report.stet makes the results sheet, letters.stet says whom each letter is for, and assistant.stet plays the meet behind the title. The two files that end in _rules.stet hold only what the claims mean.
- words/ turns a meet into prompts, commentary and verdicts.
- game.stet has the page's state and its clock, and views/ draws it. keyboard.stet says what a key counts as.
- app.css lists the page's layouts, and the windows that get each. The other style sheets ask for a layout by its name.

A file's tests are beside it, under the same name. These are the ones that cover more than one file:

- rules/meet/ has a file of tests for each of the meet's subjects, such as races, withdrawals or the storm. rules/meet.tests plays whole meets at random, and replays eighteen recorded ones as far as their first race's result.
- rules/fixtures.tests has those tests' helpers, and rules/onlooker.tests has the checks by which they judge a meet from outside.
- screens.tests says what fits on each screen, letter_keys.tests presses the letters, and helpers.tests has what the page's tests share.
- The scripts in site/test drive the built page in Chromium, to press the keys of other keyboards and to write the longest words on the buttons, neither of which a page test can do.

proofs/found has the proofs that took a long search. `stet prove` keeps it up to date.

The page uses Stet's look, data table, dialog, shortcuts and icons. It leaves out toasts, since the announcer's lines and a race's result have to keep to the meet's clock and stay off the buttons, and tooltips, since every control is labeled and there's no time to hover. It leaves out extra/zoomable because the marshal has to see the whole stadium at once.
