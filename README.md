# Glass Flamingos That Sip

Six glass dipping birds share three cups by a lagoon. A wet head cools, the liquid climbs the neck,
and the bird tips, drinks and drains. Each one shows its liquid and its temperatures as it finds a
rhythm or slowly stops, and nine field notes and five puzzles give you things to try.

| To | In the picture | Key |
|-|-|-|
| Wet a beak | Drag the head into the cup | D |
| Hold it at a tilt | Drag its head | `.` and `,`, then L to let go |
| Flick a bird | Click its head | F |
| Warm it | Hold its belly | W |
| Give it a fresh start | Press Towel | T |
| Slide its pivot | Drag the brass pin up or down | |
| Step it back, or change its seat | Drag its legs | |
| Fan it | Click the fan, and drag it along its rail | B |
| Cover it | Press Jar, and click the jar to lift it | J |
| Fill a cup | Click it | |

All but the hold have a button or a slider too. You can also change the room's humidity, slow time down
or speed it up, and turn on a chime for each sip. The browser keeps your field notes and your best at
each puzzle, but not the table.

A bird that's dragged by her legs trades seats with the one where she's dropped, who keeps her own stance.
No other bird moves, and a drop on the jar's seat moves none. On the way, the table shows what a drop there
would do. Anything else that you do meanwhile, such as covering a bird, counts as done before the drag.

On a head or the fan, a finger that stays within 10 px of where it landed is a tap, and any other is a drag.

A swipe on the picture scrolls the page, unless it begins on a bird, the jar or the fan. On any screen of at
least 320 × 280, swipes reach every control. From 320 high, a puzzle opens with its goal, its countdown, Go
and the selected bird in sight. On a short screen the picture shrinks for that, and the page scrolls to it.

A card says "Sips every" only when the three nods that the pace is timed from all reached the water, and
until then "Finding a rhythm". It keeps the pace on show through each bow, and the field notes about a
steady rhythm follow it.

It's a web page of HTML and SVG, written in Stet. Stet's pages are experimental, and this one has been
tried only in Chromium. It needs Node 22.15 or later to run or test.

    stet run --watch    # serves it at http://127.0.0.1:8080
    stet test           # runs the tests, and with --scripts listens to the chimes
    stet prove          # proves the claims
    stet release        # writes the site to site/dist

## The towel

Towel gives the selected bird a fresh start. It takes at most five seconds of the table's time, while her
card says "Being toweled". Then she's upright and dry, with all her liquid in her belly and both bulbs at
22.0 °C, and she stays so until you do something to her. She keeps her seat, stance, pivot and chart.

- **It bows her first, if any liquid has climbed,** since only a full bow empties the neck (rule 2, below).
  If that takes her beak into the water, it's a sip like a dunk's, with its dot and its chime, and costs
  her cup about 2% at most. Then the towel stands her up and rubs her dry.
- It ends Warm and any hold on her, and starts a paused table. It's locked under the jar and in a puzzle.
- Pressing it again while it works changes nothing, though it does end a pause.
- If you dunk, flick, hold, warm, cover or put away that bird, it stops where it has got to. It goes on if
  you slide her pivot, move her, fan her or select another bird, so you can towel several at once.
- It touches no other bird, and leaves the fan, the jar and the humidity as they are.

## Puzzles

Press Puzzles, and pick any of these. You set the table, press Go, and keep your hands off.

| Puzzle | Its table | Goal | Par |
|-|-|-|-|
| Hurry up | Rosa | At least 16 sips | 1 |
| Last drops | Sunny, with every cup at 58% | At least 9 sips | 2 |
| In step | Rosa (pivot 3 down) and Mango (1 up) | Equal sips, at least 15 each | 1 |
| Monsoon | Rosa, Mango and Sunny, at 80% humidity | At least 4 sips each | 2 |
| Staircase | All six | Each sips more than the bird on its left | 4 |

- **Setting up.** Time stands still. You can slide pivots, change seats and stances, and use the fan and
  the jar, and all else is locked. It's one change for each bird on another notch, one for each whose seat
  or stance differs, one if the fan is on, and one if the jar is down.
- **The trial.** Go dunks every bird that isn't under the jar, and the table runs for exactly 60 seconds of
  its own time. A sip is what puts a dot on the chart, the dunk's included. You can pause, change speed and
  look around, but nothing that you do changes the table, so a set-up always gives the same counts.
- **The verdict** is "Solved" or "Not yet", with what fell short. Solving it at par or under earns a star.
  The browser keeps your fewest changes and your star, and no later trial takes them away.
- **Going back.** Stop and "Try again" return to your set-up, and "Reset the table", in the help, to the
  puzzle's own. Your own table waits with no time passing, and Leave brings it back exactly as it was.

## The rules, and what's proved

The table's time passes in ticks, 200 to a second. A touch is anything that you do to one bird, from a dunk
to covering her with the jar.

1. **A bird's liquid always totals 1000 whole units.** It's proved that the belly, the neck and the head
   add up to that, that none is negative, and that the head is empty until the neck is full.
2. **The neck drains only when tilting uncovers its lower end.** It's proved that no tick lowers the neck
   or the head unless that end is above the pool, and that nothing climbs while it is. It takes a tilt of
   at least 55° to uncover the end, and a full bow always does.
3. **A beak gets wet only if it reaches the water.** It's proved that no tick wets a bird unless its tip
   is inside its own cup and under the surface, as the tick found it. A bird that stands back, tilts less
   than 60° or has under half a cup never reaches, and a full bow from close by always reaches a full cup.

These are proved too:

- All that a bird drinks comes out of the cup at its seat, and time lowers a cup only while the beak of
  one of its birds is in it. It always does then, unless that beak is already soaked. A tick takes at most
  12 of a cup's 48,000 units for each bird that's seated at it, and no touch on a bird changes a cup.
- Whenever a beak gets wetter, that bird's latest nod is marked as a sip. No sip or splash is noted unless
  the beak is in the water, and a splash is noted at that bird's seat. Telling one nod from the next is
  only tested: two dips are one sip unless she rises to under 45° between them.
- A bird's pace is the last gap among three nods in a row that are noted as sips, and those are her latest
  but for a bow that's under way. No field note about a steady rhythm is given unless some bird has a pace.
  That a bird who keeps sipping has one, and keeps it through each bow, is only tested.
- "Face down" and "Face first" are given only for a bird that's as far over as it can go, with its pivot
  4 or 5 down and no hand on it. That they are given then, after four seconds, is only tested.
- No touch moves a bird's liquid or wets it by itself: only the time that follows can. Nor does a touch
  change any other bird, except to trade seats with it.
- Putting a bird in the jar's seat changes nothing, and putting a bird back where she stood undoes her move
  exactly. That a drag does so at each step, so that only its drop counts, is only tested.
- No touch, on any bird, changes the one that's under the jar.
- No hand or finger is on a bird that's under the jar or in the box.
- No two birds share a seat, the jar is always over a seated bird, and time changes no bird's seat, stance
  or pivot.

All of the above hold while a bird is being toweled. These are proved of the towel itself:

- It takes any bird that's seated and isn't under the jar, ends any hold or finger on her, and keeps her
  seat, stance and pivot. A second press changes nothing on the table.
- Unless it's stopped, it ends within five seconds, in any air. She's then exactly like a new bird but for
  her pivot and stance: upright, still, dry, drained and at 22 °C. That she stays so is only tested, at
  every notch.
- A dunk, a flick, a hold, a warm finger, the jar or the box stops it early, and leaves her liquid, wetness,
  temperatures and tilt where they had got to. No other touch stops it. That it goes on when you change the
  fan, the humidity or a cup, or lift the jar off another bird, isn't proved.
- Pressing it changes no other bird, and neither that nor time changes the fan, the room's humidity or
  which bird has the jar. That the other birds then run on as they would have is only tested. One that
  shares her cup does find it lower, if she sips.

And these are proved of puzzles, where the three rules above hold too:

- The same set-up always gives the same trial. Nothing that you do changes a trial, and no trial changes
  the set-up.
- Go starts a dunk on each seated bird that isn't under the jar, and wets nothing by itself. That the dunk
  takes her beak to the water is only tested. So is that the trial begins with the set-up's pivots, seats,
  stances, fan and humidity.
- A trial runs on until exactly 60 seconds, and then freezes. There's a verdict only then.
- In a set-up, no time passes and the birds are dry, drained and untouched. You can't change the cups, the
  humidity or which birds are out, or anything about a bird but its notch, its seat and its stance.
- The check of a goal passes all counts of sips that meet it, and no others. Counting the sips is only
  tested, and so is turning that check into "Solved" or "Not yet", with what fell short.
- Opening a puzzle, playing it and leaving it change none of your own table's birds, cups, fan, jar, air or
  time, except that a hand in the picture lets go first. That the page shows that table again, with its
  charts, selection, speed and pause, is only tested.
- Your best at a puzzle becomes the fewer of the old and the new changes, so no star is taken away. Counting
  the changes, counting only a solved trial and saving your best in the browser are only tested.

### Where the proofs stop

They're about the model in site/src/rules, and not about what's drawn, or which touch a control sends.
Each rule is about one table. "Reset the table", opening a puzzle, leaving it and going back to a set-up
each put another table in sight, so a neck can be empty, or a beak wet, that wasn't a moment before.

The model rounds a bird's tilt toward upright, to a whole degree, so a bird is drawn up to a degree further
over than the rules take it to be. At that whole degree, it's proved that the beak's tip, the neck's end
and the belly's middle are each placed within 0.1 of where real trigonometry puts them, across and up.
So a beak or a neck's end can count as across a surface while it's drawn short of it by about that much,
in a picture that's 1710 wide. The claims have their own copies of the measurements, so a change to a
bird's or a cup's shape has to be made there too.

### What's only tested

- That the drawing agrees with the model. In Chromium, the beak's tip is measured against the water in all
  six seats, and the neck's end against its pool for a bird that faces each way.
- That liquid does climb and drain as time passes, and how fast it moves and felt soaks and dries.
- That a cup loses no more water than the felt takes up.
- The swing, the temperatures, the fan and the jar's air, and so whether a bird finds a rhythm. That
  includes that no head freezes, and that a bow that the player caused isn't counted as the bird's own.
- That a bird whose pivot is 3 down or higher gets up from every bow, to under 45°, whatever the humidity,
  the fan and the finger, and that each of its trips to the water is one sip.
- That the towel moves a bird smoothly, bows her only if liquid has climbed, and takes about a beakful at
  most. That it's drawn, ends a pause and a pointer's grip, and leaves her chart its past.
- The jar's shape. In Chromium, in all six seats and both stances, on a phone and on wider screens, it's
  clear of the cup, wholly in sight, and over its own bird but not the one across the cup.
- The cards, the charts, the field notes, the keys and the phone's layout. Each drag has a way to do the
  same by keyboard.
- Each puzzle's own table, and the counts for the set-ups that solve it. That what's locked looks locked and
  isn't advised, and that no drag carries over from one table to another.
- That swipes reach the controls, that a drag doesn't scroll the page, that a puzzle opens in sight, and that
  the help and the list of puzzles open at their titles. Those are tried on Chromium's emulation of a touch
  screen, at the smallest sizes and at a few drawn at random.
- The gestures, including telling a tap from a drag, and that every grip ends when the window loses the
  focus, or when a press or a move shows that its release went missing.
- That each sip asks for its bird's chime once, and only while the chimes are on.
- That a chime sounds, and that the switch or the next sip brings back sound that has been suspended.
  test/chimes.py listens to the built page in Chromium, where a script stands in for the browser's own
  suspending and refusing. It needs Python 3.

It isn't checked that a long press opens no menu.
Indexes, sums and ranges that the compiler can't prove safe are checked as the page runs.

## Choices that the brief left open

- Rule 2 is kept strictly. In a real toy the column sinks as the head warms up. Here it stays where it
  stopped until the bird is tipped. That's why the towel has to bow her.
- No liquid climbs while a bird swings up from a bow by itself, until it's under 45°. So a strong chill
  quickens a bird, and can't tip it back into the cup.
- There's no dropper, because of rule 3. Dunk only pushes the head down, so it can miss.
- The jar covers one bird, and has an opening that fits round the near side of the cup. That bird can
  still drink, so damp air is what stops it. Two birds that stand back to back, both a step from
  their cups, swing their tails through each other, and through the wall of a jar over either.
- A bow that begins within two seconds of a touch on the head is the player's, and counts toward no
  rhythm. So is the towel's.
- A toweled bird that stands back, or whose pivot is too high, has a card that says so, in place of "Dry".
- Sips that come while the browser refuses sound aren't saved up. When it's allowed again, only the notes
  from the last second of asking ring.
- The help opens at its title, where Enter closes it, as Escape does.
- A bird stands either close to its cup or a step back. One that's put away goes on drying in the box.
- A puzzle opens at the speed you had, with its leftmost bird selected and the fan over the middle cup.
  "Reset the table" goes back to 1× there too, and ends any trial with no verdict.
- A hand that's on a bird in the picture lets go as a puzzle opens. A hold by key, and Warm, wait with the table.
- Only a solved trial counts toward your fewest changes. Any solution gets confetti, and a star adds stars.
- The physics is tuned to be good to watch. It has the real toy's causes and effects, but not its numbers.

## Known limits

- The hint about a first dunk doesn't return after a towel.
- Picking the open puzzle again starts it afresh.
- "Under glass" can come before one last sip, or for a bird that damp air had stopped.
- A sip's dot goes where its bow began.
- The fan can't help in very damp air.

## The code

| In site/src | What's there |
|-|-|
| rules/ | The simulation and its claims, with no vars or views. Start with liquid, water, bird and flock, for puzzles with attempt, and for drags with tables. |
| scene/ | The SVG drawing, which takes the beak's tip, the neck's end and the water's level from the rules. |
| panels/ | The cards, tools, charts, notes and puzzles around it. |
| The top | The page's state: the table, the clock, gestures, keys, chimes, notes, scores and the phone's camera. |

The page uses Stet's look, icons, dialog, toasts and shortcuts. It leaves out these parts:

- extra/gestures and extra/zoomable move a whole picture, and here each finger holds its own bird.
- extra/sortable reorders rows of HTML, and the birds are moved between seats inside the SVG.
- widgets/tabs switches between panels, and a phone's cup buttons only pan one picture.
- widgets/tooltips would put a box beside parts that are always moving, so those have SVG titles.
- extra/data_table is for rows, and each bird's readings are on a card that stands below its seat.
  The puzzles are five choices to press, with nothing to sort or filter, so they're a plain list.
