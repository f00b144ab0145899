# One Field, Every Event

A game about keeping a track meet on schedule in a stadium that's too small. The hammer lands where the javelin does and clips the long jump pit, and two run-ups cross the track. You're the field marshal. A meet takes from a minute and a half to a little over three, and ends in a results sheet that shows whose best effort your timing made possible.

It's a web page of HTML and SVG, written in Stet. Stet's pages are experimental, and this one has been tried only in Chromium.

    stet run --watch    # serves it at http://127.0.0.1:8080, and needs Node 22.15 or later
    stet test
    stet prove
    stet release        # writes the site to site/dist

## How to play

Each station has one button, which does whatever is needed next. Click it, click its sign on the field, or press its number. P pauses, and the pause screen has a gentler pace and a brisker one.

- **Wave athletes in on gold.** Each athlete's lane shows their peak sliding toward a line. Missing it costs 2% to 12% of the mark, and being far off it can cause a foul.
- **Look for sparkles.** Every entry has one attempt in it that's a personal best, but only at a peak.
- **Send out measurers** after each valid throw or long jump. One who's sent under a throw waits until it's safe.
- **Hold races.** A race starts itself once it's time and its runners are there. Hold it to let a jumper go first, or to put the gun's green line inside the runners' peaks.
- **Fetch** athletes who have two events, and wear two colors. They walk across the infield, and hold up whatever they cross.
- **Warm up** anyone who's cooling, which takes six seconds. An athlete who's left stone cold for fifteen seconds of their turn withdraws from that event.

The stadium's clock gains a minute for each second of play at the regular pace. There's a star for losing nobody, one for also finishing on time, and one for three quarters of the personal bests. The browser remembers your stars. Add `?draw=123` to the address to get the athletes of that draw, and compare results with a friend.

## The rules

**An attempt is held while anyone is in its danger area or due to run through it.** "Due" means that they're on a route which enters the area before the attempt would be over. So a high jump can fit between two laps of a race, and runners count from the moment that they're called to their marks.

- Proved: at every tick of a throw or a jump, which is a tenth of a second, everyone but its athlete is outside its area. No order can send someone into it, and no area opens before its time. Two attempts are never under way on shared ground, and nobody starts one whose own route would cross another. The ground holds an attempt for no other reason, and waving an athlete in always closes that event's area.
- Only tested: the geometry that says whether a person is in an area, which areas overlap, that an area is closed for long enough, that nobody jumps from one place to another, and that the drawing agrees.

**Every athlete gets exactly the allotted attempts, unless they withdraw.** A foul uses one up. A round can be taken in any order, and a race is a single attempt.

- Proved: nobody gets more than are allotted, or gets more than one attempt ahead of someone who's still in. An attempt that's written down is never removed, and its mark never changes. A meet can't end while anyone who's still in is short of one.
- Only tested: when an athlete withdraws, that a meet can always be finished whatever orders were given, and that each timetable can be kept.

**Rankings use the best valid mark, with ties settled by the next best.** Any further mark beats having none. Athletes whom nothing separates share a place, and one who withdraws keeps the marks that they've made. The high jump is ranked in this way too, and not by countback.

- Proved: the ranking sorts an athlete's valid marks from the best down, compares two athletes at the first mark where they differ, and places each one behind just those who beat them. The sheet's rows are in order of place.
- Only tested: the code that hands it the measured marks, and makes a lower time the better one.

It's also proved that an attempt at full warmth gets all that the athlete had in them, and that bad timing never improves a mark. That a personal best needs a peak is only tested, as is everything that the page shows. No test listens to the sounds or looks at a printout.

## The code

It's all in site/src.

- rules/ has no vars or views. ground.stet keeps the first rule, scorecard.stet the second and ranking.stet the third. meet.stet puts them together, and assistant.stet plays the meet behind the title.
- words/ turns a meet into prompts, commentary and verdicts.
- game.stet has the page's state and its clock, and views/ draws it.

The page uses Stet's look, data table, dialog, shortcuts and icons. It leaves out toasts, since the announcer's lines have to stay for a while without covering the buttons, and tooltips, since every control is labeled and there's no time to hover. It leaves out extra/zoomable because the marshal has to see the whole stadium at once.
