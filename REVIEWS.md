# Reviews

## 2027-01-08, after Move (5ecca41)

Four bugs, each seen on the page in Chromium. None is in Move, and none loses saved work. Points are
(across, down) on the board. "The blob" is a circle of radius 60 about (360,180), and "the legs" are
(330,232) (300,370) and (390,232) (420,370).

### Bugs, worst first

**1. A thin loop is misread if the pen runs on past where it began.**

- **Input:** draw the blob, and then one of these. Both are the same outline, 30 wide and 165 long.
  - (a) From the tip, and 45 past it: (360,400) (345,380) (345,235) (375,235) (375,380) (360,400)
    (345,380) (345,360).
  - (b) From the side, and 40 past it: (345,295) (345,235) (375,235) (375,380) (360,400) (345,380)
    (345,255).
- **Right:** one finger with its bones up its middle, as when (a) stops at (360,400). README.md says
  that a thin loop that sticks out is a finger "wherever it was begun, and its bones go up its middle".
  These loops have no gap, and children often overshoot.
- **Seen:** (a) is a decoration, and the hand skates. Labelled Finger, it's refused with "Not a finger:
  it doesn't start at the palm", though it overlaps the palm. (b) is a "crooked" finger whose bones go
  all the way round the outline, so it uncoils to over twice the loop's length. Labelling doesn't help.
- A smooth oval, 30 by 150, that overshoots by a tenth of a turn was a decoration from 6 of 16 starting
  points, and a finger about 340 long from 2 more. At a twentieth of a turn, all 16 were right.

**2. A hooked finger that's drawn as an outline is a decoration if it was begun at its tip.**

- **Input:** draw the blob, and then this closed loop, which is 20 wide: (475,270) (455,270) (455,330)
  (365,330) (365,235) (345,235) (345,350) (475,350) (475,270).
- **Right:** one finger, and the hand heaves, by the same sentence of README.md. That's what the very
  same loop gives when it's begun at (345,235).
- **Seen:** "1 palm, 0 fingers, 1 decoration", and the hand skates. Labelling it Finger does mend it.

**3. A small decoration that touches a wide outlined finger is towed.**

- **Input:** draw the blob, the finger (340,235) (340,400) (380,400) (380,235), and a circle of radius
  10 about (387,330), which crosses the finger's ink.
- **Right:** the circle rides on the finger. README.md says that a decoration "rides on a finger that
  it touches, if it's small". It does so when the finger is 30 wide and the circle overlaps it as much.
- **Seen:** it's towed on a string, though the board shows it touching the finger.

**4. A wide name pushes a message's buttons out of it, onto the lamp's hand or off a phone's screen.**

- **Input:** name a hand with 20 capital Ws, send it to work, and retire it.
- **Right:** the message keeps its buttons inside it. At 1280 by 800 it's clear of the hand under the
  lamp, as the ticket's case 8 and README.md say.
- **Seen:** at 1280 by 800, Bring back, F8 and × spill out to the right, and F8 is drawn over the hand
  under the lamp. At 390 wide, Bring back runs from 337 to 436, so nearly half of it is off the screen.
  The name MEGAMONSTERHAMMERMAN is enough to put × off the screen there.

### For the owner to decide

README.md names each of these limits. They were tried, and could hurt a child who meets them.

- **A retired hand is easily lost for good.** One press retires it with no question, and a reload, even
  within the ten seconds, takes Bring back away with no warning.
- **A link or Remix replaces an unsent drawing without asking.** Undo brings the strokes back, but not
  after a reload, and never the name.
- **One stray dot on an edge stops the whole hand, and nothing says why.** Draw the blob, the legs and
  a dot at (100,0), and drag the palm straight up. Nothing moves, and there's no hint.
- **A hand of 201 strokes can't be shared,** and is told that it has "too much ink" even if 198 of them
  are single dots.

### Tried, with nothing wrong

- **Move:** by mouse, and by touch at 390 and 1280 wide, into an edge, and undone from the keyboard.
  2,500 hands drawn on a grid, for the sake of ties, kept their parts and crawl when moved whole. Legs
  in the ratio of exactly 2 to 3 limped wherever they were moved.
- **The proved rules of a crawl:** 5,000 drawings of specks, doubled points and labelled loops. None
  panicked, stood still, gave a step wrongly, came apart, slid a planted tip or sank a knuckle too far.
- **Links and saving:** a name of emoji and punctuation, the same link twice over a drawing, Undo and
  Back after it, full storage with a second tab, a double click on Retire, and twelve hands retired at
  once.
- **Size:** a link with 200 strokes, one with 14,000 points, and a crew of 200 each opened in seconds.
- **Messages:** clear of the tally at 16 window sizes from 320 to 3440 wide, while scrolling. Apart from
  bug 4, they were clear of the lamp's hand at the seven that are over 1,180.
