# One Field, Every Event

A game about keeping a track meet on schedule in a stadium that's too small. The hammer lands where the javelin does and clips the long jump pit, and two run-ups cross the track. You're the field marshal. A meet takes from a minute and a half to three and a half, and ends in a results sheet that shows whose best effort your timing made possible.

It's a web page of HTML and SVG, written in Stet. Stet's pages are experimental, and this one has been tried only in Chromium.

    stet run --watch    # serves it at http://127.0.0.1:8080, and needs Node 22.15 or later
    stet test           # with --scripts, also runs those in site/test, which need Python 3
    stet prove
    stet release        # writes the site to site/dist

## How to play

Each station has one button, which does whatever is needed next. Click it, click its sign on the field, or press its number. P pauses, and the pause screen has a gentler pace and a brisker one.

- **Wave athletes in on gold.** Each athlete's lane shows their peak sliding toward a line. Missing it costs 2% to 12% of the mark, and being far off it can cause a foul.
- **Choose who goes next** in a field event by clicking a name on its card, and click it again to drop the choice. With no choice, the button takes whoever is at a peak, or else was ready first.
- **Look for sparkles.** Every entry has one attempt in it that's a personal best, but only at a peak, and in the javelin or the long jump only in calm.
- **Send out measurers** after each valid throw or long jump. One who's sent under a throw waits until it's safe.
- **Hold races.** A race starts itself once it's time and its runners are there. Hold it to let a jumper go first, or to put the gun's green line inside the runners' peaks. The line allows for the storm and for runners who are walking to the race, but not for one who's still to be fetched.
- **Fetch** athletes who have two events, and wear two colors. They walk across the infield, and hold up whatever they cross.
- **Warm up** anyone who's cooling, which takes six seconds, unless they're on their marks. An athlete who's left stone cold for fifteen seconds of their turn withdraws from that event. Once those seconds have begun, their row on that card counts them down in red, until an attempt or a fresh warm-up.

Each station also has the three letters that are under its number on a QWERTY keyboard: Q A Z, W S X, E D C, R F V and T G B. The track is the last station, so at Club Night it has R F V.

| Letter | What it does on that card |
|-|-|
| Top | Warms up one of those whose Warm up button shows. Those whose turn it is come first, then the one whose peak ended longest ago, then the highest on the card. |
| Middle | Steps the choice down the card, through those who can be chosen, and drops it after the lowest. On the track it does nothing. |
| Bottom | Fetches the highest athlete whose Fetch button shows. |

A card that's wide enough to show its number also shows each letter on the Warm up or Fetch button that it would press. Where there's nobody for it, a letter changes nothing. The letters work only while the meet is playing, once for each press, with or without Caps Lock, and not with Ctrl, Alt, Meta or Shift.

A key that types a letter from A to Z, or a digit, goes by what it types. Any other key counts as the letter or top-row digit that a US keyboard has in its place, unless Shift, Ctrl, Alt or Meta is held. That includes P, to pause and to resume. So a Russian keyboard plays as a US one does, and a French one's numbers need no Shift. But on a French keyboard some letters aren't under their numbers: the key under the 1 types A, and so it chooses.

A button's label and note show whole, with any names. A rare long one, such as a win that three share, makes its button taller.

Every station's button, every athlete's row and the whole stadium are in view without scrolling on an upright phone of 390 by 700, and on one held sideways at 667 by 375, 750 by 342 or 844 by 390. A smaller window may scroll. The stadium is drawn smaller to make room, so go by the cards there and not by the signs. Warm up and Fetch leave the line that marks the present uncovered. On the narrowest cards, a countdown takes the place of that athlete's best mark.

A race's result, with each winner's surname and the time, shows at the top of the window for 5 s of play, or until the sheet comes up. That's so with or without the announcer's screen, whatever else is announced. On an upright phone it takes the place of the minutes left and the attempts to go.

The stadium's clock gains a minute for each second of play at the regular pace. There's a star for losing nobody, one for also finishing on time, and one for three quarters of the personal bests. The browser remembers your stars for each meet in each weather, and those saved before there was weather are Fair's. Add `?draw=123` to the address to get the athletes of that draw, and compare results with a friend.

## The weather

The briefing offers Fair, Windy (gusts) and Stormy (gusts and a storm). It starts at Fair, unless the address names another, as in `?draw=3&weather=stormy`. The weather is fixed once the meet starts, and the sheet names it. "Same athletes again" keeps it, and going on to the next meet doesn't.

Below, d is the last digit of the draw's number. A gust or a storm includes the moment that it begins, and not the moment that it ends.

**Gusts** last 5 s. The first begins at 5 + d seconds, and another every 17 + d. They show in the javelin's and the long jump's lanes.

- A javelin that's waved in during a gust loses 2% of the mark that it would have had, and a long jump gains 2%, rounded down to a centimetre. A foul stays a foul, and other events are unaffected.
- Such a long jump is wind-aided, and is written like "6.47w". It counts for places and ties. It's never a personal best, and doesn't cancel one made in calm. Where an athlete's best was made both in calm and in a gust, it's written without the w.
- In a gust those two buttons still wave, but are never gold, and say how long the gust has left. One that's held says why it's held.
- The sheet blames the gust for a best effort that was at a peak but in a gust, and otherwise blames the timing. "Would have won" assumes peaks and calm.

**The storm** begins at 40 + 3d seconds, lasts 15 s, and puts closing time back by 15 minutes. It shows in every card's lanes and on the timetable. A narrow screen has no room for the timetable, so in Stormy it gets a bare strip of it under the clock.

- Until it has passed, a throw or a jump is held unless it would be over before the storm begins, and a race isn't called unless every runner would finish before then. A finish is rounded up to a tenth of a second. The buttons name the lightning, and the gun's green line allows for it.
- A measurer who's sent or an athlete who's fetched during the storm sets off when it ends. Anyone already sent carries on. Choosing, Warm up, and holding or releasing a race work as usual.
- Warm-ups wear off as usual, but nobody's fifteen seconds run during the storm. Nor do a runner's for their race, at any moment when the storm would keep it from being called, even if it's held or a runner is missing too. They then go on from where they stopped.

## The lap of honour

As a race's result is announced, its winner sets off from wherever she is, with no order from you. She's at the finish line 1 s later, jogs once round in her own lane in 14 s, and walks back to her seat. She carries a flag over her head until she's round, and dips it in the outer lanes of the back straight, where the top of the drawing would cut it off. Runners who share first place go round together. The announcer names them in one line.

There's no lap, then or later, for the winner of a field event, for a winner who has an attempt to come in another event, or if the storm would begin before she's round or just as she is.

- A lap crosses the javelin's and the high jump's run-ups, and holds them as a runner does.
- If she'd run into an attempt that's already under way, she waits at the finish line until her way will be clear, and then takes her 14 s. That happens when a javelin is waved in just before the result, and costs her about a second at most. If the wait would keep her out until the storm, there's no lap.
- No gun waits for a lap, and nor does the end of the meet.

## Limits

- A race shows in the "Ground in use" lanes only once it's called to its marks, since until then it can move.
- A reload keeps only the stars and the mute setting, and not the meet or its results sheet.

## The rules

An order is anything that the marshal does, such as a wave or a fetch. A tick is one step of the clock, a tenth of a second.

The proofs cover what the game decides, and not how the page shows it. So every word, figure and drawing on the page is only tested, as is which order a button or a key gives. The tests of what fits and can be read are at the four phone sizes above, and those of results and buttons' words also at 740 by 300, 1024 by 768, 1200 by 720, 1280 by 720, 1280 by 900 and 1366 by 768. Other keyboards are tested by simulated key presses, in six layouts. No test listens to the sounds or looks at a printout.

Nor do the proofs show that the game never panics or hangs. That's only tested, by playing whole meets well, carelessly and at random. The game checks as it runs that indexes are in range, that the runners who are called or sent on a lap have safe routes, and that nobody fouls in a race.

**An attempt is held while anyone is in its danger area or due to run through it.** "Due" means that they're on a route which enters the area before the attempt would be over. So a high jump can fit between two laps of a race, and runners count from the moment that they're called to their marks.

- Proved: from the moment that an athlete is waved in until after their throw or jump lands, everyone else is outside its area at every tick. No order or tick sends someone into it, opens it early, cuts the attempt short or loses track of anyone. Two attempts are never under way on shared ground, and nobody starts one whose own route would cross another. Only those dangers and the storm hold an attempt.
- Proved: a throw or a jump gets onto a card only by a wave, which lets in one athlete who's due and at the bench. Once the event has finished with its last attempt and such an athlete is there, a wave is refused only if whoever is next up is held. An order that's refused changes nothing.
- Only tested: the geometry that says whether a person is in an area, which areas overlap, that an attempt's planned times and landing are right, which of the due athletes goes first when nobody is chosen, that the game tracks everyone from the start, and that nobody jumps from one place to another.

**Every athlete gets exactly the allotted attempts, unless they withdraw.** A foul uses one up. A round can be taken in any order, and a race is a single attempt.

- Proved: nobody gets more than are allotted, or gets more than one attempt ahead of someone who's still in. No order or tick changes an event's entrants or allotment, removes an attempt, alters its mark, or makes a measured mark unmeasured. A withdrawal stands, and no attempt follows it. A meet can't end while anyone who's still in is short of one.
- Only tested: the entrants and allotments that a meet starts with, when a mark gets measured, that a meet can always be finished whatever orders were given, and that each timetable can be kept.

**The marshal can choose who goes next in a field event, from those whose turn it is and who are at its bench.** That can be done during another's attempt or its measuring. An event has one choice at most, and its button, sign and number are then about that athlete. If they're held, nobody goes in their place. The choice ends when they're waved in, are fetched away or withdraw from that event, and doesn't come back. It gets nobody past a hold, out of turn or an extra attempt, and changes nobody's warm-up or fifteen seconds.

- Proved: an athlete can be chosen just when it's their turn and they're standing still at that event. Choosing them again drops the choice, and neither changes anything else in the meet. Nothing else makes a choice. Unless the marshal drops or replaces it, it ends just when that event has a wave, or the athlete is fetched or withdraws from that event. While the chosen athlete is at the bench, a wave lets in them or nobody. All that's proved above about holds and attempts is true whatever is chosen.
- Only tested: that a chosen athlete stays at the bench until the choice ends, and that with no choice the same orders give the same meet as they did before there was choosing, as far as its first race's result.

**An athlete withdraws from an event only after fifteen seconds of being stone cold on their turn in it.** It's their turn when nobody who's still in has had fewer attempts. In a race, the gun also has to be due, and the races before it over. The seconds stop while they're on the move and for the storm, and start again from nothing with an attempt or a fresh warm-up. An athlete with two events has fifteen seconds for each.

- Proved: no order withdraws anyone, and a tick does so only once fifteen seconds have been counted for that athlete in that event. The count starts at nothing, and goes back to nothing with each new warm-up. It gains at most a tick at a time, and only while they're stone cold and standing still, nobody who's still in has had fewer attempts, and in a race the gun is due. An athlete has a countdown just when their count has begun and they have an attempt to come, and it's the seconds that are left, rounded up.
- Only tested: that a runner's seconds wait for the races before theirs and for a race that the storm keeps back, that an attempt brings a new warm-up and the clock otherwise leaves it alone, and that the count does run, so that an athlete who's left that long does withdraw.

**The race that's drawn is the one on the sheet.** A run is planned at "on your marks" and timed at the gun.

- Proved: no runner who's at the race and still in it gets a new warm-up from the call until the tick before the gun. For anyone else who has an attempt to come and is past their peak, an order to warm up is never refused.
- Only tested: that the order brings a peak in six seconds, that nobody is fetched from their marks, that the gun goes at its green line, and that each runner crosses the line at their time.

**Rankings use the best valid mark, with ties settled by the next best.** Any further mark beats having none. Athletes whom nothing separates share a place, and one who withdraws keeps the marks that they've made. The high jump is ranked in this way too, and not by countback. Where athletes with the same best have different places, the sheet says that the next best settled it.

- Proved: each athlete is placed behind just those who beat them, going by the measured, valid marks on the card, from the best down, with the lower time the better. So whoever has the better best mark has the better place. The sheet has as many rows as the event has entrants, in order of place, and every entrant has one with their own name, place, attempts, best mark and withdrawal.
- Only tested: that no two entrants share a name, what the sheet says of ties, best efforts and who would have won, and the stars.

**No throw, jump or race is under way at any moment of the storm, and nobody withdraws during it.**

- Proved: the storm comes at the time given above, and no order or tick changes the weather. Until it has passed, every attempt that's been waved in and every race that's been called is planned to be over before it begins. Lightning holds a throw or a jump just when it wouldn't be over in time. During the storm nobody withdraws, and nobody's fifteen seconds gain.
- Only tested: that every runner is home by a race's planned end, that the storm keeps back no race that would fit, that the fifteen seconds go on from where they stopped, who sets off when, closing time, and that three stars can be earned in each meet in each weather, which is tried on draws 0 to 19.

**A wind-aided jump is never called or counted a personal best.**

- Proved: gusts come at the times given above. A javelin or a long jump is recorded as in a gust just when it's waved in during one, and no other attempt is. Its mark is then the calm one less or plus 2%, rounded down, and a foul stays a foul. That record is never altered. An event counts a personal best for just those athletes who have a measured mark that beats their old one and isn't wind-aided, whatever else they've done. Nobody else's row on the sheet credits them with one. A throw or a jump is picked for the announcer's fanfare just when it's such a mark. The javelin's and the long jump's buttons are never gold in a gust.
- Only tested: that the announcer's words never call a wind-aided jump a personal best, the list of best efforts at the top of the sheet, adding up the events' counts for the star, where the w is written, and when the sheet blames a gust.

**Only a runner who's placed first in a race takes a lap of honour, and she takes one at most. It's no attempt, and alters no time or place.**

- Proved: a race has one lap at most, which is awarded with its result or never, and is never altered. It goes to just those runners who are placed first and are found to have no attempt to come, each of them once. Awarding it changes no mark, place or warm-up. It's never due to be under way in the storm. If no throw or jump is under way and the storm isn't in the way, those winners do get their lap, which is due to end 15 s later. All that's proved above about danger areas is true of a winner on her lap.
- Only tested: that the lap is considered at every race's result, finding a winner's other event, and that she gets her lap when a throw or a jump is under way. So is the running of it: that just those who are awarded it go round, once, in their own lanes, on time and before the storm, how long they wait for a javelin, and that no gun or end of a meet waits for them.

**In Fair weather, the same orders give the same meet as before there was weather, as far as its first race's result.** That's only tested, against eighteen meets that were recorded from the older code.

**A mark comes of what the athlete had in them, and of the marshal's timing.**

- Proved: no mark is better than what the athlete had in them for that round, and one that's recorded as at a peak is all of that, give or take a gust's 2%. A throw or a jump goes by the athlete's warm-up at the moment of the wave.
- Only tested: that a run goes by the warm-up at the gun, that no athlete needs more than a peak to avoid a foul, what missing a peak costs, and that a personal best needs a peak.

**Each letter is for the athlete that the table of letters gives.**

- Proved: the order in which athletes are picked for a warm-up.
- Only tested: that the top letter warms up the one who's picked, and whom the other two letters pick.

## The code

It's all in site/src.

- rules/ has no vars or views. ground.stet keeps the first rule, scorecard.stet the second and ranking.stet the third, and weather.stet says when the gusts and the storm come. meet.stet puts them together, with the claims that every order and tick has to keep, letters.stet says whom each letter is for, and assistant.stet plays the meet behind the title. The two files that end in _rules.stet hold only what the claims mean.
- words/ turns a meet into prompts, commentary and verdicts.
- game.stet has the page's state and its clock, and views/ draws it. keyboard.stet says what a key counts as.

The scripts in site/test drive the built page in Chromium, to press the keys of other keyboards and to write the longest words on the buttons, neither of which a page test can do.

proofs/found has the proofs that took a long search. `stet prove` keeps it up to date.

The page uses Stet's look, data table, dialog, shortcuts and icons. It leaves out toasts, since the announcer's lines and a race's result have to keep to the meet's clock and stay off the buttons, and tooltips, since every control is labeled and there's no time to hover. It leaves out extra/zoomable because the marshal has to see the whole stadium at once.
