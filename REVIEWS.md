# Reviews

## 2027-01-08, after Move (5ecca41)

Four bugs, each seen on the page in Chromium. None is in Move, and none loses saved work. Points are
(across, down) on the board. "The blob" is a circle of radius 60 about (360,180), and "the legs" are
(330,232) (300,370) and (390,232) (420,370).

### Bugs, worst first

**1. A thin loop is misread if the pen runs on past where it began.**

- **Input:** draw the blob, and then one of these. Both are the same outline, 30 wide and 165 long.
  - (a) From the tip, and 45 past it: (360,400) (345,380) (345,235) (375,235) (375,380) (360,400)
    (345,380) (345,360).
  - (b) From the side, and 40 past it: (345,295) (345,235) (375,235) (375,380) (360,400) (345,380)
    (345,255).
- **Right:** one finger with its bones up its middle, as when (a) stops at (360,400). README.md says
  that a thin loop that sticks out is a finger "wherever it was begun, and its bones go up its middle".
  These loops have no gap, and children often overshoot.
- **Seen:** (a) is a decoration, and the hand skates. Labelled Finger, it's refused with "Not a finger:
  it doesn't start at the palm", though it overlaps the palm. (b) is a "crooked" finger whose bones go
  all the way round the outline, so it uncoils to over twice the loop's length. Labelling doesn't help.
- A smooth oval, 30 by 150, that overshoots by a tenth of a turn was a decoration from 6 of 16 starting
  points, and a finger about 340 long from 2 more. At a twentieth of a turn, all 16 were right.

**2. A hooked finger that's drawn as an outline is a decoration if it was begun at its tip.**

- **Input:** draw the blob, and then this closed loop, which is 20 wide: (475,270) (455,270) (455,330)
  (365,330) (365,235) (345,235) (345,350) (475,350) (475,270).
- **Right:** one finger, and the hand heaves, by the same sentence of README.md. That's what the very
  same loop gives when it's begun at (345,235).
- **Seen:** "1 palm, 0 fingers, 1 decoration", and the hand skates. Labelling it Finger does mend it.

**3. A small decoration that touches a wide outlined finger is towed.**

- **Input:** draw the blob, the finger (340,235) (340,400) (380,400) (380,235), and a circle of radius
  10 about (387,330), which crosses the finger's ink.
- **Right:** the circle rides on the finger. README.md says that a decoration "rides on a finger that
  it touches, if it's small". It does so when the finger is 30 wide and the circle overlaps it as much.
- **Seen:** it's towed on a string, though the board shows it touching the finger.

**4. A wide name pushes a message's buttons out of it, onto the lamp's hand or off a phone's screen.**

- **Input:** name a hand with 20 capital Ws, send it to work, and retire it.
- **Right:** the message keeps its buttons inside it. At 1280 by 800 it's clear of the hand under the
  lamp, as the ticket's case 8 and README.md say.
- **Seen:** at 1280 by 800, Bring back, F8 and × spill out to the right, and F8 is drawn over the hand
  under the lamp. At 390 wide, Bring back runs from 337 to 436, so nearly half of it is off the screen.
  The name MEGAMONSTERHAMMERMAN is enough to put × off the screen there.

### For the owner to decide

README.md names each of these limits. They were tried, and could hurt a child who meets them.

- **A retired hand is easily lost for good.** One press retires it with no question, and a reload, even
  within the ten seconds, takes Bring back away with no warning.
- **A link or Remix replaces an unsent drawing without asking.** Undo brings the strokes back, but not
  after a reload, and never the name.
- **One stray dot on an edge stops the whole hand, and nothing says why.** Draw the blob, the legs and
  a dot at (100,0), and drag the palm straight up. Nothing moves, and there's no hint.
- **A hand of 201 strokes can't be shared,** and is told that it has "too much ink" even if 198 of them
  are single dots.

### Tried, with nothing wrong

- **Move:** by mouse, and by touch at 390 and 1280 wide, into an edge, and undone from the keyboard.
  2,500 hands drawn on a grid, for the sake of ties, kept their parts and crawl when moved whole. Legs
  in the ratio of exactly 2 to 3 limped wherever they were moved.
- **The proved rules of a crawl:** 5,000 drawings of specks, doubled points and labelled loops. None
  panicked, stood still, gave a step wrongly, came apart, slid a planted tip or sank a knuckle too far.
- **Links and saving:** a name of emoji and punctuation, the same link twice over a drawing, Undo and
  Back after it, full storage with a second tab, a double click on Retire, and twelve hands retired at
  once.
- **Size:** a link with 200 strokes, one with 14,000 points, and a crew of 200 each opened in seconds.
- **Messages:** clear of the tally at 16 window sizes from 320 to 3440 wide, while scrolling. Apart from
  bug 4, they were clear of the lamp's hand at the seven that are over 1,180.

## 2027-01-08, a second look (4c3db4a)

This looked where the review above didn't, and found five more bugs, each seen on the page in Chromium.
None loses saved work. The four above are still open. The blob and the legs are as above.

### Bugs, worst first

**5. On a phone that's held sideways, the board fills the screen, and a swipe can't scroll away from it.**

- **Input:** open the page on a touch screen of 844 by 390, and flick up to reach the board, so that the
  page stops between 436 and 561 down. One flick of 160 did it. Then swipe up or down.
- **Right:** a child can get back to the tools, and on to Send to work, without spoiling the drawing.
- **Seen:** the board is 824 by 515, and nothing else shows. Each swipe draws a line, with Undo out of
  sight, and the page stays where it is. Only a strip 10 wide at each side scrolls it. The board is also
  taller than the screen at 667 by 375, 740 by 360 and 896 by 414.

**6. A finger that ends in a loop goes far through the floor.**

- **Input:** draw the blob, and two legs with round feet, each in one stroke. One goes from (330,232) to
  (290,320), and then once round the circle of radius 45 about (290,365). The other goes from (390,232)
  to (430,320), and round the one about (430,365).
- **Right:** the fingers stay on the floor, or about as near it as a knuckle must, which is 10.
  README.md's limits let only what rides on a finger dip in. These loops are the fingers' own bones.
- **Seen:** it scuttles on its ankles, and the feet swing through the belt, as far as 88 below the floor.
  One leg from (360,240) to (360,300), with a foot of radius 70, goes 140 below and out of the picture.
- An open curl does it too, though less. Three quarters of the circle of radius 90 about (360,330),
  clockwise from (360,240), goes 31 below. Of 1,500 hands with smoothly curved fingers, 28 went over 20.
- No knuckle or fingertip need sink for this, so README.md's rules about those don't catch it.

**7. What rides on a raised finger is cut off, on the treadmill and on the card.**

- **Input:** draw the blob, the legs, a neck (360,120) (360,85), and a head of radius 40 about (360,45).
- **Right:** all of it shows. README.md says that the treadmill, the parade and the cards "each scale a
  whole hand to fit".
- **Seen:** half of the head or more is above the top of the treadmill's picture, all through the crawl.
  The hand's card cuts it off too. A ball of radius 30 on the antenna (360,120) (360,70) also loses its
  top on the treadmill.

**8. A wide palm with one finger pointing up doesn't roll over.**

- **Input:** draw an oval 240 wide and 140 high about (360,280), and the line (360,210) (360,100).
- **Right:** it heaves. README.md says that "a hand that's drawn waving rolls over onto its fingers".
  The same hand heaves if it's drawn upside down, and with two such fingers it rolls over and scuttles.
- **Seen:** it skates with its finger in the air, and the chart calls the finger, which is 110 long, "too
  short to reach the floor". So does a circle of radius 120 with a finger of 90 on top.

**9. The message that saving failed covers the tally.**

- **Input:** at 390 by 720, with the browser's storage full, send a hand to work and draw another.
- **Right:** the tally shows. README.md says that no message covers it.
- **Seen:** "Your changes couldn't be saved on this device" hides all of the tally, and doesn't go by
  itself. At 1280 by 800, it covers the tally's last letter and part of the name field.

**More on bug 2.** The outline needn't be hooked. On an oval palm 340 by 80 about (360,120), the straight
loop (340,250) (355,235) (235,120) (220,135) (340,250) is a decoration. Begun at (220,135), it's a finger.

### For the owner to decide

- **Once the message that saving failed is dismissed, later hands go unsaved without a word.** The next
  one is told only that it's "off to work!". All that's left is the browser's question on leaving, which
  README.md says a phone may not ask.
- **A hand that rests on the board shuts out a stylus.** If the side of the hand lands first, the stylus
  draws nothing, and the resting hand leaves a dot.
- **The brightest line of an outlined finger can't be picked.** With (342,235) (342,400) (378,400)
  (378,235) on the blob, the board draws thick bones up the middle, and the outline faintly. Label and
  Move say "Missed!" at (360,300), right on a bone, and Eraser does nothing. They go by the ink, as
  README.md says.
- **A shoe can do more than dip.** README.md allows it, but if bug 6's feet are drawn as strokes of their
  own, they're almost wholly under the floor.

### Tried, with nothing wrong

- **Addresses:** links to a page in a subfolder, at index.html, and with a query added, then a reload.
- **Saving:** storage that's blocked altogether, retiring a hand to make room for an unsaved one, a hand
  that's in the saved crew twice, and retiring, sending and bringing back in two tabs by turns.
- **Controls:** undo from the keyboard after typing a name. Label's choices, by mouse and by touch, when
  tapped twice, tapped away from, or left for another tool.
- **The parade:** sending while paused, and a minute of resizing between 400 and 1,900 wide. By their own
  speeds, none of 4,500 random hands would need over 90 seconds to cross, and no palm sank over 6.
- **Size:** with 191 crooked fingers, a stroke, a send or a retirement took about a second.
