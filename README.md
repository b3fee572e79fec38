# Glass Flamingos That Sip

This is a web page for playing with the dipping bird, a desk toy that runs on a wet head. Six glass flamingos
share three cups by a lagoon. A wet head cools, the liquid climbs the neck, and the bird tips, drinks and
drains. Each one shows its liquid and its temperatures as it finds a rhythm or slowly stops, and nine field
notes and five puzzles give you things to try.

## Running it

The page is HTML and SVG, written in Stet, and it needs Node 22.15 or later to run or test. Stet's pages are
experimental, and this one has been tried only in Chromium. Start it from the top of the project:

    stet run --watch

1. Open http://127.0.0.1:8080. Four birds are nodding, and Sunny's card says "Dry, and needs a dunk".
2. Press **Dunk**. Sunny bows into the middle cup, and her card says "100% wet". As she stands up again, you'll
   see her head cool and the liquid climb her neck.
3. Leave her alone. Within about 15 seconds she has sipped twice by herself, her card says "Sips every 7.1 s",
   and you've earned the field note "First sip".

Then try the rest. The keys work on the selected bird, and all but the hold have a button or a slider too.

| To | In the picture | Key |
|-|-|-|
| Wet a beak | Drag the head into the cup | D |
| Hold a bird at a tilt | Drag her head | `.` and `,`, then L to let go |
| Flick her | Click her head | F |
| Warm her | Hold her belly | W |
| Give her a fresh start | Press Towel | T |
| Slide her pivot | Drag the brass pin up or down | |
| Step her back, or change her seat | Drag her legs | |
| Fan her | Click the fan, and drag it along its rail | B |
| Cover her | Press Jar, and click the jar to lift it | J |
| Fill a cup | Click it | |

You can also change the room's humidity, slow time down or speed it up, and turn on a chime for each sip. For a
goal, press Puzzles and pick any of these. You set the table, press Go, and keep your hands off.

| Puzzle | Its table | Goal | Par |
|-|-|-|-|
| Hurry up | Rosa | At least 16 sips | 1 |
| Last drops | Sunny, with every cup at 58% | At least 9 sips | 2 |
| In step | Rosa (pivot 3 down) and Mango (1 up) | Equal sips, at least 15 each | 1 |
| Monsoon | Rosa, Mango and Sunny, at 80% humidity | At least 4 sips each | 2 |
| Staircase | All six | Each sips more than the bird on its left | 4 |

`stet prove` proves the claims, and `stet test` runs the tests. With `--scripts` it also listens to the chimes,
which needs Python 3. `stet release` writes the site to site/dist.

## What's proved, and what's only tested

Each subject below gives the rules that are proved, then those that are only tested, and then any limits. The
table's time passes in ticks, 200 to a second, and a touch is anything that you do to one bird, from a dunk to
covering her. A name in parentheses is a claim in rules/touch_claims.stet or rules/tick_claims.stet.

### The brief's rules

These are proved, whatever is being done to a bird, and in puzzles too:
1. **A bird's liquid always totals 1000 whole units.** The belly, the neck and the head add up to that, none is
   negative, and the head is empty until the neck is full.
2. **The neck drains only when tilting uncovers its lower end.** No tick lowers the neck or the head unless that
   end is above the pool, and nothing climbs while it is (`birds_keep_rules`). It takes a tilt of at least 55°
   to uncover the end, and a full bow always does.
3. **A beak gets wet only if it reaches the water.** No tick wets a bird unless her tip is inside her own cup
   and under the surface, as the tick found it (`birds_keep_rules`). A bird that stands back, tilts less than
   60° or has under half a cup never reaches, and a full bow from close by always reaches a full cup.

It's also proved that no touch moves a bird's liquid or wets her by itself. Only the time that follows can.

These are only tested:
- Liquid does climb and drain, and felt soaks and dries, at the speeds that they should.
- The swing, the temperatures, the fan and the jar's air decide whether a bird finds a rhythm. No head freezes.
- A bird whose pivot is 3 down or higher gets up from every bow, to under 45°, whatever the humidity, the fan
  and the finger. No liquid climbs while she swings up to there by herself, so a strong chill quickens her and
  can't tip her back into the cup.
- The drawing agrees with the model. In Chromium, the beak's tip is measured against the water in all six seats,
  and the neck's end against its pool for a bird that faces each way.

The physics is tuned to be good to watch, so it has the real toy's causes and effects, but not its numbers. In a
real toy the column sinks as the head warms up, but by rule 2 it stays here until the bird is tipped. By rule 3
there's no dropper, and Dunk only pushes the head down, so it can miss.

### The cups and the air

These are proved:
- All that a bird drinks comes out of the cup at her seat (`drinks_come_from_cups`).
- Time lowers a cup only while the beak of one of its birds is in it (`only_beaks_lower_cups`). It always does
  then, unless that beak is already soaked (`thirsty_beaks_drink`).
- A tick takes at most 12 of a cup's 48,000 units for each bird that's seated at it (`cups_lose_gulps_at_most`).
- No touch changes a cup, and neither a touch nor time changes the fan or the room's humidity.

It's only tested that a cup loses no more water than the felt takes up. The fan can't help in very damp air.

### Sips and field notes

These are proved:
- Whenever a beak gets wetter, that bird's latest nod is marked as a sip (`wetting_is_a_sip`).
- No sip or splash is noted unless the beak is in the water, and a splash is noted at that bird's seat
  (`sips_need_water`, `splashes_need_water`).
- A bird's pace is the last gap among three nods in a row that are noted as sips, and those are her latest but
  for a bow that's under way. No field note about a steady rhythm is given unless some bird has a pace.
- "Face down" and "Face first" are given only for a bird that's as far over as she can go, with her pivot 4 or 5
  down and no hand on her.

These are only tested:
- Each trip to the water is one sip, with one dot on the chart. Two dips are one trip unless she rises to under
  45° between them.
- A bow that begins within two seconds of a touch on the head is the player's, and counts toward no rhythm.
- A bird who keeps sipping has a pace. Her card says "Finding a rhythm" until then, and afterward keeps "Sips
  every" on show through each bow.
- "Face down" and "Face first" are given once a bird has lain there for four seconds.

A sip's dot goes where its bow began. "Under glass" can come before one last sip, or for a bird that damp air
had stopped.

### Seats and the jar

A bird stands either close to her cup or a step back, and the jar covers one bird. These are proved:
- No two birds share a seat, and time changes no bird's seat, stance or pivot (`birds_stay_in_place`).
- The only thing that a touch can change about another bird is her seat, by a trade (`others_only_trade_seats`).
- A seated bird that isn't under the jar can be put away, covered or moved (`bird_in_reach_obeys`), except that
  putting her in the jar's seat changes nothing (`jars_seat_is_refused`).
- A bird that's moved changes only her seat and stance (`placing_only_moves`), and moving her back undoes it all.
- The jar is always over a seated bird. No tick or touch but covering moves it (`only_covering_moves_jar`).
- No touch, on any bird, changes the one that's under the jar (`jar_keeps_hands_off`). No hand or finger is on
  her, or on a bird that's in the box.

These are only tested:
- When a bird is dragged by her legs, only her drop counts. On the way, the table shows what a drop there would
  do. Anything else that you do meanwhile, such as covering a bird, counts as done before the drag.
- A bird that's put away goes on drying in the box.
- The jar's opening fits round the near side of the cup. Its bird can still drink, so damp air stops her.
- The jar is clear of the cup, wholly in sight, and over its own bird but not the one across the cup. That's
  tried in Chromium, in all six seats and both stances, on a phone and on wider screens.

Two birds that stand back to back, both a step from their cups, swing their tails through each other, and
through the wall of a jar over either.

### The towel

Towel is a touch, so the rules above hold for it, and the jar or a puzzle locks it. These are proved:
- It takes any bird that's seated and isn't under the jar, ends any hold or finger on her, and keeps her seat,
  stance and pivot (`towel_starts`). A second press changes nothing on the table (`second_towel_is_idle`).
- Unless it's stopped, it ends within five seconds of the table's time, in any air, however many birds are being
  toweled. She's then exactly like a new bird but for her pivot and stance: upright, still and dry, with all her
  liquid in her belly and both bulbs at 22.0 °C (`towels_finish`).
- A dunk, a flick, a hold, a warm finger, the jar or the box stops it early, and leaves her liquid, wetness,
  temperatures and tilt where they had got to. No other touch does, so it goes on if you move her or slide her
  pivot (`towel_stops_in_place`).

These are only tested:
- It bows her first just if any liquid has climbed, since only a full bow empties the neck, and then smoothly
  stands her up and rubs her dry. That bow is the player's. If it takes her beak into the water, it's a sip like
  a dunk's, with its dot and its chime, and costs her cup about a beakful, or 2%, at most.
- It's drawn while it works, and her card says "Being toweled". Afterward it says that she's dry, or else that
  she can't reach the water or is too steady to tip. Her chart keeps its past.
- She stays fresh, at every notch, until you do something to her.
- Pressing it, even a second time, ends a pause. It also ends a pointer's grip on her head or belly.
- It goes on if you select another bird, change the fan, the humidity or a cup, or lift the jar off another.
- The other birds run on as they would have, though one that shares her cup finds it lower if she sips.

The hint about a first dunk doesn't return after a towel.

### Puzzles

These are proved:
- In a set-up, no time passes and the birds are dry, drained and untouched. You can't change the cups, the
  humidity or which birds are out, or anything about a bird but her notch, her seat and her stance.
- Go starts a dunk on each seated bird that isn't under the jar, and wets nothing by itself. The trial runs for
  exactly 60 seconds of the table's time, and then freezes. There's a verdict only then.
- The same set-up always gives the same trial. Nothing you do changes a trial, and no trial changes its set-up.
- The check of a goal passes all counts of sips that meet it, and no others.
- Your best at a puzzle becomes the fewer of the old and the new changes, so no star is taken away.
- Opening a puzzle, playing it and leaving it change none of your own table's birds, cups, fan, jar, air or
  time, except that a hand in the picture lets go first.

These are only tested:
- A puzzle opens with its own table, at the speed you had, with its leftmost bird selected and the fan over the
  middle cup. The set-ups that solve it give the counts that they should.
- In a set-up you can slide pivots, change seats and stances, and use the fan and the jar. All else looks locked
  and isn't advised. In a trial you can still pause, change speed and look around.
- It's one change for each bird on another notch, one for each whose seat or stance differs, one if the fan is
  on, and one if the jar is down.
- A trial begins with the set-up's pivots, seats, stances, fan and humidity, and Go's dunk takes a beak to the
  water. Every sip counts, the dunk's included.
- The verdict is "Solved" or "Not yet", with what fell short. Only a solved trial counts toward your best, and
  it gets confetti. At par or under it earns a star, which adds stars to the confetti.
- Stop and "Try again" return to your set-up. "Reset the table", in the help, returns to the puzzle's own table,
  ends any trial with no verdict, and goes back to 1×, as it does on your own table.
- Leave shows your own table again, with its charts, selection, speed and pause, and with any Warm or hold by
  key. No drag carries over from one table to another.

Picking the open puzzle again starts it afresh.

### The page

The page's cards, charts, field notes, keys and phone layout are only tested, and so are these:
- The browser keeps your field notes, and your best and your star at each puzzle, but not the table.
- Each drag has a way to do the same by keyboard. Every grip ends when the window loses the focus, or when a
  press or a move shows that its release went missing.
- On a head or the fan, a finger that stays within 10 px of where it landed is a tap, and any other is a drag.
- A swipe on the picture scrolls the page, unless it begins on a bird, the jar or the fan. On any screen of at
  least 320 × 280, swipes reach every control.
- From 320 high, a puzzle opens with its goal, its countdown, Go and the selected bird in sight. On a short
  screen the picture shrinks for that, and the page scrolls to it.
- The help and the list of puzzles open at their titles. There Enter closes the help, as Escape does.
- Each sip rings its bird's chime once, and only while the chimes are on. The switch or the next sip brings back
  sound that has been suspended. Sips that come while the browser refuses sound aren't saved up, so only the
  notes from the last second of asking ring once it's allowed.

Screens are tried on Chromium's emulation of a touch screen, at the smallest sizes and at a few drawn at random.
test/chimes.py listens to the built page in Chromium, where a script stands in for the browser's own suspending
and refusing. It isn't checked that a long press opens no menu.

### Where the proofs stop

They're about the model in site/src/rules, and not about what's drawn, or which touch a control sends. Each rule
is about one table. "Reset the table", opening a puzzle, leaving it and going back to a set-up each put another
table in sight, so a neck can be empty, or a beak wet, that wasn't a moment before. Indexes, sums and ranges
that the compiler can't prove safe are checked as the page runs.

The model rounds a bird's tilt toward upright, to a whole degree, so a bird is drawn up to a degree further over
than the rules take her to be. At that whole degree, it's proved that the beak's tip, the neck's end and the
belly's middle are each placed within 0.1 of where real trigonometry puts them, across and up. So a beak or a
neck's end can count as across a surface while it's drawn short of it by about that much, in a picture that's
1710 wide. The claims have their own copies of the measurements, so a change to a bird's or a cup's shape has to
be made there too.

## The code

| In site/src | What's there |
|-|-|
| rules/ | This has the simulation and its claims, with no vars or views. Start with liquid, water, bird and flock, whose longer claims are in touch_claims and tick_claims. For puzzles read attempt and tables, and for drags, carries. |
| scene/ | This is the SVG drawing, which takes the beak's tip, the neck's end and the water's level from the rules. |
| panels/ | These are the cards, tools, charts, notes and puzzles around it. |
| The top | This has the page's state: the table (in play), the clock, gestures, keys, chimes, notes, scores and the phone's camera. |

A .tests file is beside the module that it tests, or is named for a subject that spans several, as towel.tests
is. The page's tests open and read it with helpers.tests, and point at the picture with picture.tests.

The page uses Stet's look, icons, dialog, toasts and shortcuts. It leaves out these parts:

- extra/gestures and extra/zoomable move a whole picture, and here each finger holds its own bird.
- extra/sortable reorders rows of HTML, and the birds are moved between seats inside the SVG.
- widgets/tabs switches between panels, and a phone's cup buttons only pan one picture.
- widgets/tooltips would put a box beside parts that are always moving, so those have SVG titles.
- extra/data_table is for rows, and each bird's readings are on a card that stands below its seat. The puzzles
  are five choices to press, with nothing to sort or filter, so they're a plain list.
