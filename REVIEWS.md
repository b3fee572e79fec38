# Reviews

## 2027-01-09, at c2cab64 (after the towel)

One small bug, in the help. Nothing was found wrong with the brief's three rules, the towel's cases, the
puzzles' counts or what the browser saves.

### Bug: the help opens at its end, with its first instructions out of sight

- **Input.** In a window whose page is 1366 × 657, about what a 768-high laptop leaves, press "How to play".
- **Right answer.** It opens at its title and first sentence, which tell a newcomer how to start a bird.
- **What it did.** It opened scrolled to the bottom. The title, "Dunk a bird once…" and the six lines on
  what to drag and click were above the top edge, and had to be scrolled back to. It also opens past its
  title at 1366 × 768, 1440 × 789 and 1536 × 730, and on phones of 320 × 568 and 740 × 360. It's right at
  1920 × 945 and 390 × 664.

### For the owner to decide

Each was seen on the built page, starting from the opening table.

1. **The towel can wet a dry bird, and use up her neighbor's water.** README.md says so, but the ticket
   says that it "touches no other bird". Slide Minty's pivot to 3 down, set the middle cup to 58%, warm
   Sunny for a second, wait 4 s and towel her. 14 s later Minty "Can't reach the water". With no towel she's
   still sipping then. And with a full cup, a flick a second into that towel leaves Sunny, who was dry,
   65% wet, and she goes on to sip every 7.1 s.
2. **"Sips every…" times nods, even those that missed.** Dunk Sunny, stand her back after 3 s, and bring
   her close 24 s later. Her card says "Sips every 7.1 s" at once, and "First sip" is awarded, though her
   chart shows that all three of her own nods missed. The card comes true with her next nod.
3. **Two dips count as one sip unless she rises to under 45° between them.** Hold Sunny's beak in the
   water, lift her to 50° for 8 s, and put it back. She goes from 86% to 100% wet, with no second dot.
4. **The "Drag my head into the cup" hint doesn't come back after a towel,** though the ticket wants the
   towel for showing a friend a first dunk. Dunk Sunny, and then towel her.
5. **Picking the open puzzle again in the list throws its set-up away,** with no warning. Make two changes
   in Hurry up, press Puzzles and pick Hurry up, and it says "0 changes".

### What was tried

- On the built page in Chromium, by real mouse, key and touch events: the towel's seven cases; the towel
  at seven moments of a sip, under two fingers, and while the fan, the air, a cup and the jar change; and
  keys with a slider, a locked button or the help in focus.
- About 1,500 random steps, with drags, keys during drags, and puzzles. The liquid always totaled 1000,
  each of 70 towels left a fresh bird, and each of 18 Leaves brought the table back as it was.
- One Staircase set-up at three speeds and three frame rates, which gave the same counts each time.
- Scores from two tabs, a worse solution after a better one, a reload, and damaged and full storage.
- On the model: a card's words against what the bird does, at every notch, with and without the fan, from
  0 to 100% humidity, and for the notches that sip, with cups from 50% to 80%.
- Screens from 320 to 1920 wide. Not tried: other browsers, a screen reader, and the chimes by ear.

### What's called proved

In a scratch copy, all 96 claims were still proved with these five slips in place. The program has none of
them, and README.md now says where each proof stops.

- Go turns the fan off, and sets the humidity to 40%.
- A dunk lasts one tick.
- Every finished trial counts as solved, for the scores and the confetti.
- A bird's first bow never ends, so no later sip is noted.
- Switching the fan stops a towel. All 214 tests passed with a slip of this kind too.
