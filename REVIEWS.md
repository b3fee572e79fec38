# Reviews

## 2027-01-09, at c2cab64 (after the towel)

One small bug, in the help. Nothing was found wrong with the brief's three rules, the towel's cases, the
puzzles' counts or what the browser saves.

### Bug: the help opens at its end, with its first instructions out of sight

- **Input.** In a window whose page is 1366 × 657, about what a 768-high laptop leaves, press "How to play".
- **Right answer.** It opens at its title and first sentence, which tell a newcomer how to start a bird.
- **What it did.** It opened scrolled to the bottom. The title, "Dunk a bird once…" and the six lines on
  what to drag and click were above the top edge, and had to be scrolled back to. It also opens past its
  title at 1366 × 768, 1440 × 789 and 1536 × 730, and on phones of 320 × 568 and 740 × 360. It's right at
  1920 × 945 and 390 × 664.

### For the owner to decide

Each was seen on the built page, starting from the opening table.

1. **The towel can wet a dry bird, and use up her neighbor's water.** README.md says so, but the ticket
   says that it "touches no other bird". Slide Minty's pivot to 3 down, set the middle cup to 58%, warm
   Sunny for a second, wait 4 s and towel her. 14 s later Minty "Can't reach the water". With no towel she's
   still sipping then. And with a full cup, a flick a second into that towel leaves Sunny, who was dry,
   65% wet, and she goes on to sip every 7.1 s.
2. **"Sips every…" times nods, even those that missed.** Dunk Sunny, stand her back after 3 s, and bring
   her close 24 s later. Her card says "Sips every 7.1 s" at once, and "First sip" is awarded, though her
   chart shows that all three of her own nods missed. The card comes true with her next nod.
3. **Two dips count as one sip unless she rises to under 45° between them.** Hold Sunny's beak in the
   water, lift her to 50° for 8 s, and put it back. She goes from 86% to 100% wet, with no second dot.
4. **The "Drag my head into the cup" hint doesn't come back after a towel,** though the ticket wants the
   towel for showing a friend a first dunk. Dunk Sunny, and then towel her.
5. **Picking the open puzzle again in the list throws its set-up away,** with no warning. Make two changes
   in Hurry up, press Puzzles and pick Hurry up, and it says "0 changes".

### What was tried

- On the built page in Chromium, by real mouse, key and touch events: the towel's seven cases; the towel
  at seven moments of a sip, under two fingers, and while the fan, the air, a cup and the jar change; and
  keys with a slider, a locked button or the help in focus.
- About 1,500 random steps, with drags, keys during drags, and puzzles. The liquid always totaled 1000,
  each of 70 towels left a fresh bird, and each of 18 Leaves brought the table back as it was.
- One Staircase set-up at three speeds and three frame rates, which gave the same counts each time.
- Scores from two tabs, a worse solution after a better one, a reload, and damaged and full storage.
- On the model: a card's words against what the bird does, at every notch, with and without the fan, from
  0 to 100% humidity, and for the notches that sip, with cups from 50% to 80%.
- Screens from 320 to 1920 wide. Not tried: other browsers, a screen reader, and the chimes by ear.

### What's called proved

In a scratch copy, all 96 claims were still proved with these five slips in place. The program has none of
them, and README.md now says where each proof stops.

- Go turns the fan off, and sets the humidity to 40%.
- A dunk lasts one tick.
- Every finished trial counts as solved, for the scores and the confetti.
- A bird's first bow never ends, so no later sip is noted.
- Switching the fan stops a towel. All 214 tests passed with a slip of this kind too.

## 2027-01-09, at 2f746cd (a second look, where the first didn't go)

One bug, on small phones that are turned sideways. The program is the same as in the review above, so
what that found still stands. Phones and tablets here are Chromium's emulation of a touch screen.

### Bug: a small phone that's turned sideways gets stuck on the picture

- **Input.** Open the page on a touch screen of 568 × 320, which is the ticket's 320-wide phone on its
  side. The birds are below the bottom edge, so flick up once from the row of buttons to see them. Then
  swipe again, toward Dunk or back toward Puzzles.
- **Right answer.** The page scrolls, so that the cards and the buttons can be reached.
- **What it did.** The flick stopped 224 px down, where the picture, 538 px high, fills the screen. Ten more
  swipes, up and down, in the middle and at both edges, didn't move the page at all. No card, button or
  slider was in sight, and Dunk was over 350 px below the edge. It's the same at 592 × 280, 598 × 336 and
  639 × 360. From 640 wide, and on an upright phone, the picture is shorter than the screen.
- **In a puzzle, too.** Open Hurry up at 568 × 320. Go is in sight, but all of Rosa is below the edge.
  README.md says that Go is in sight with the birds, down to a phone that's 320 wide.

### For the owner to decide

Each was seen on the built page, starting from the opening table.

1. **A tap on a tablet does nothing if the finger slips 4 px.** At 768 × 954, such a tap doesn't flick
   Sunny's head or switch the fan, and one that slips 3 px does. At 390 wide, the fan misses at 6 px.
2. **Dragging a bird's legs moves every bird that she passes, and each is a change.** In Staircase, drag
   Rosa to Violet's seat. All five shift left, and it says "6 changes", where trading the two would be 2.
3. **A double click on "Put away" puts away two birds,** Sunny and then Rosa, who's at another cup. The
   free seats then all offer Rosa, so Sunny can't be set out again until Rosa has been.
4. **"Under glass" can be given before the bird has stopped.** Wait 3 s, and cover Minty. The note comes
   26 s later, and she sips again 4 s after that. On the model, a bird nodded after the note in 12 of 189
   tries. It's also given for a bird that damp air stopped: set 100%, dunk Sunny, wait 25 s, cover her and
   set 40%.
5. **A sip's dot goes where the bow began, which may be off the chart.** Press `.` 12 times to hold Sunny
   short of the water, wait 45 s, and press it 4 more times. She's 100% wet, and her chart has no mark.
6. **The advice for damp air says "or use the fan" when that can't help.** Soak Sunny at 100% and fan her
   for a minute. She's still stifled, with the same advice. The fan is enough at 90%, and not at 92%.
7. **Smaller things.** On a touch screen 416 to 420 wide, Towel drops to a row of its own. At 320 × 568,
   Staircase's first trial brings two field notes at once, which cover the birds' heads and legs. In a light
   high-contrast theme, the chart's dots are white on white. `]` does nothing when typed with AltGr or
   Option, as on a German keyboard.

### What was tried

Nothing else was found wrong in these.

- Touch screens from 320 to 1180 wide, upright and sideways, and whether the buttons stay put as the advice
  changes, from 640 to 1280 wide.
- The first-dunk drag, in real time, at 42 mixes of speed, grip and aim. Each wetted the beak.
- An hour of the table's time with six birds, and 150 puzzles opened and left. The script's memory stayed
  under 5 MB, and a bird found her rhythm again once her cup was filled and she was dunked. With the
  processor slowed six times, a trial kept time at 1× and at 4×.
- The link to the field notes and then Back, storage that's blocked outright, a light theme, reduced motion,
  Caps Lock, and double clicks on Go and on each puzzle in the list.
- On the model, 968 set-ups of the first four puzzles, with the leftmost bird at every notch and the fan
  off or at 21 places. Her count always equaled the times that her beak took water, and none beat par.
- Not tried: a real phone, other browsers, a screen reader, and the chimes by ear.
