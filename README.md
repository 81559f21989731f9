# Scribbles That Crawl to Work

Draw a blob with some lines sticking out, and it becomes a runaway robot hand. The page finds the
palm, puts knuckles at the fingers' sharpest bends, and works out a crawl, which the hand tries on a
treadmill as you draw. Paint it, name it and press **Send to work**, and it joins the parade to the
workbench.

- If the page misreads a hand, **Snip**, **Tape**, **Label** and **Move** repair it.
- **Scribble one for me** draws a hand for you, and works from the keyboard.
- The crew is kept in your browser. From a hand's card you can remix it, retire it, or copy a link
  that holds the whole drawing. A link has room for 200 strokes and a good deal of ink, and one
  that's been cut short is refused.
- Each time that a hand is sent or brought back and can't be saved, a message names it, and offers the
  link that will keep it, or says that it's too big for one. The message stays until it's answered, or
  the hand is saved or retires. The hand still joins the crew, and is saved with the next change that
  can be, unless another tab has changed the crew meanwhile.
- A saved hand that can't be read costs no other. The page says how many there are, until the crew is
  next changed, and their text stays in the saved crew for good, under `set_aside`. If the saved crew
  is damaged and no hand in it can be read, the page says so, and the regulars stand in.
- A drawing that hasn't been sent outlasts a reload, but not its tab. So the browser is told to ask
  before it's left, as it is when the crew couldn't be saved. A phone may not ask.
- A phone that's held sideways shows the whole board and its tools at once, if its window is at least
  568 by 320. The board is at least 370 wide, and a swipe in the strip at either side scrolls the page.
- The button on the workbench pauses everything. The page starts paused if you've asked your device
  for less motion.

It's HTML and SVG, written in Stet. Stet's pages are experimental, and this one has only been tried
in Chromium.

    stet run --watch    # serves the page, and needs Node 22.15 or later
    stet test           # needs Chromium too
    stet prove
    stet release        # writes the site to site/dist

## What a drawing becomes

Unless a label says otherwise, the most blob-like stroke is the **palm**. A line that starts or ends
near it and sticks out is a **finger**. So is a thin loop that sticks out, wherever it was begun, and
its bones go up its middle. A loop that runs on past its start by up to half a turn, within 14 of its
first lap, is closed there. It's read as it would be without the overshoot, whether it's a finger, a
palm or an eye, and whatever its label.

A finger has a knuckle at each of up to four sharp bends, and one more if it would otherwise be too
stiff. One with a loop or a curl, where its line turns a bit more than half way round, may get up to five
others instead, so that its bones are nearly straight. It then uncoils as it crawls.

Anything else is a **decoration**. That rides on the palm if it touches the palm, or any
decoration that rides there, whatever order they were drawn in. Otherwise it rides on a finger whose
bones it touches, if it's small, or else is towed on a string.

A finger curls all of its knuckles together. If that would hardly shorten it, as with a long line that
has a small kink, it hinges at the knuckle nearest its middle instead.

Each crawl is rehearsed before it's shown. If a knuckle would go more than 10 below the floor, or the
line between more than 20, its finger curls the other way, keeps to one end of its step, or arches at its
middle knuckle alone, and one that trails is swept back. It does so for the whole crawl, and keeps its
step.

A hand that's drawn waving usually rolls over onto its fingers. Those that can tread decide the crawl, by
the first of these that fits, and the others trail along. The one with the least room sets the stride.

| Fingers that can tread | Crawl |
|-|-|
| None | **Skate:** it rides a skateboard |
| One | **Heave:** the palm moves only while the finger is down |
| Too low, or too far to one side, to stand on | **Claw:** they take turns to haul the palm |
| Mostly crooked | **Bounce:** all at once |
| One is half as long again as another | **Limp:** the short ones take extra steps |
| Short | **Scuttle:** two teams |
| Two long ones | **Strut:** by turns |
| More long ones | **Ripple:** a wave from back to front |

## Repairing a misread hand

Four tools sit beside Pen and Eraser, and a line on the board says what the chosen one does. Each
repair is one step to undo. A drag or a tap that changes nothing makes no step, and a miss gets a hint
in that line. A tap counts where it's let go, and a touch that the browser interrupts repairs nothing.
The page's other messages keep clear of the tally. In a window that's over 1,180 wide, they also keep
clear of the hand under the workbench's lamp.

**Snip** cuts along the straight line from press to release, to the nearest unit.

- A stroke that's crossed once becomes two unlabelled ones.
- One that's crossed twice becomes the piece between the crossings, and the rest, joined straight
  across the gap. The one with less ink, counting that join, is labelled Finger, and the other is
  unlabelled. In a tie, the piece between is the Finger.
- If any stroke is crossed more often, nothing changes, and the page says to snip one finger at a time.
- The piece with the stroke's start keeps its place in the drawing order, and the other comes next.
- Touching isn't crossing. So it doesn't count if the snip ends on a stroke, or a stroke ends on the
  snip, even where a loop's two ends meet. A stroke that runs along the snip and leaves on the other
  side is cut where it first meets it.

**Tape** takes the nearest end, and the nearest end of another stroke, both within 26 of the tap. Ties
go to the earlier stroke, then to its start. The two become one unlabelled stroke, joined straight
between those ends, with the earlier one's place and direction.

**Label** takes the nearest stroke within 14 of the tap, or the latest in a tie, and offers four
choices. The board marks a labelled stroke with P, F or D, in red if the label can't be obeyed. A label
stays with its stroke on the board, on the crew and in a link. A link with two Palms is refused.

- **Palm** makes it the palm, and any other stroke labelled Palm loses its label. With no Palm label,
  the palm is guessed among the unlabelled strokes, though labelled ones still count as attached to
  them. If there are none, it's guessed among all, and the board says that a label was overruled.
- **Finger** makes it a finger if it's attached and sticks out, however fat a loop it is. It's attached
  if an end, or any part of a closed loop, is within 26 of the palm, and it sticks out if it gets 12
  further away than that. Otherwise it's a decoration, and the board says why. It keeps its label, and
  becomes a finger once it qualifies. A loop's bones go up its middle. A loop is closed if the gap
  between its ends is under a tenth of the way round it, once any overshoot is left out.
- **Decoration** makes it ride or be towed, like any other.
- **Guess** removes its label.

**Move** takes the nearest stroke within 14 of the press, or the latest in a tie. If none is that near,
a press inside the palm takes the palm. What's taken follows the pointer, in whole units, until it's let
go.

- The palm takes the whole drawing along, towed parts and all. Any other stroke moves alone.
- What's taken keeps its shape, and stays on the board. It stops when any of its ink reaches an edge,
  and can still slide along that edge.
- The board shows the move as it's dragged, and the hand is read afresh when it's let go. Labels and the
  drawing order stay as they were.
- A press that takes nothing gets its hint at once, and picks nothing up on its way.
- If an undo or a redo changes the drawing during a drag, the move is dropped.

## The rules that it keeps

The proofs cover what the page works out: a repaired drawing, its parts, its crawl, and each pose, which
is where the parts are at one moment. Reading the pointer, drawing on the screen, undo and saving are
only tested. So is that the working out always finishes without an error. Lengths here are in the
board's units, and it's 720 wide.

**Every stroke becomes exactly one body, finger or decoration.** This is proved for any drawing that
isn't blank, and so is that there are no other parts. It's also proved that the palm and the
decorations keep their strokes' ink, and that no decoration rides on a bone that isn't there. Which
kind an unlabelled stroke becomes is only tested, as are where a decoration rides, and that a finger
uses all of its stroke.

**A thin loop that sticks out is one finger with its bones up its middle,** wherever it was begun, and with
an overshoot of up to half a turn. This is only tested.

**Snip and Tape never lose or move ink.** It's proved that every drawn point is still in some stroke
afterward. Tape is proved to add no point, to leave one unlabelled stroke in place of two, and to keep
the others as they were and in order. Snip is proved to add only the cut points that it found, and to
keep each stroke in which it found none. It's only tested that they cut and join when and where they
should, that the line between the points stays the same, and that Snip's pieces get the right order and
labels.

**A label stays with its own stroke, and is obeyed.** It's proved that choosing a label changes no ink,
and no other stroke's label, except that a new Palm leaves no other. It's also proved that:

- The palm is a stroke labelled Palm if there is one, and otherwise an unlabelled one if there is one.
- A stroke labelled Decoration is never a finger.
- A stroke labelled Finger is a decoration only if it was found not to be attached, or not to stick out.

Judging whether a stroke is attached and sticks out is only tested. So are where a loop's bones go, which
stroke a tap picks, and that labels outlast erasing, undo, a reload, the crew and links.

**A move leaves every stroke that it didn't take just where it was.** This is proved. So is that every
point that was taken goes the same way by the same amount, and that labels and the drawing order don't
change. It's also proved that a move goes as far as it's asked to, across and down, unless what was taken
reaches an edge first. Which strokes a press takes is only tested.

**One undo puts the drawing back exactly as it was before the move.** This is only tested.

The rules below hold for a repaired hand as for any other.

**A finger too short to reach the floor is never given a step.** This is proved, where too short
means that its bones add up to less than the height of its root when the hand is at rest. It's only
tested that two other kinds get no step either, and that the chart says which. One could only touch the
floor on tiptoe. The other is a nub, which couldn't make a step of 8.

**A finger that's less than a third as long as the longest that treads gets no step.** This is proved,
to within a millionth. It's only tested that such a finger doesn't count in choosing the crawl, and that
the chart calls it too small to keep up, unless one of the reasons above applies. The hand may still
crouch until that finger touches the floor.

**Any other finger gets a step.** This is proved for a finger that meets all of these conditions:

- It's at least a third as long as the longest that treads.
- It isn't on tiptoe. Its root's distance from the floor, plus the palm's sway of up to 12, is at most
  88% of its length. A skater is judged as if it had got off its board, and swayed by just over 12.
- It's at least 30 long.
- It has a knuckle at least a sixth of its length from each end. That every finger of 30 or more has
  one is only tested.

These three rules about steps take the hand's tilt and height as the page chose them. That it's held at a
sensible height, and working out a root's height from that, are only tested.

**Bones keep their drawn lengths.** It's proved that in every pose, each bone's two joints are as far
apart as they are on the board, and that its ink is placed to run from one to the other. That holds to
within rounding, for the first ten million units of a crawl. It's proved that each bone starts where the
last one ends, but that the bones follow the stroke is only tested. The treadmill, the parade and the
cards each scale a whole hand to fit.

**A planted fingertip stays put until it is lifted.** It's proved that if a finger isn't lifted
between two poses, its tip is at the very same spot on the floor in both. The hand on the treadmill
starts over every 1,000 strides, and it's proved that this skips no part of any step. That the camera
and the belt hide it is only tested.

**Every finger stays joined to the palm.** It's proved that in every pose of a hand's first 100,000
strides, each finger's root moves with the palm, to within 0.1 across and down. That holds whether the
finger is planted, lifted or trailing. That the root is at the palm to begin with is only tested.

**No knuckle is ever more than 10 below the floor,** whether its finger is planted, lifted or trailing.
This is only tested, on hands that are drawn at random. So is that a knuckle never changes sides.

**No part of a finger that ends in one loop, or is one curl, is ever more than 20 below the floor.** This is
only tested too, on fingers that are drawn at random.

**No part of a hand that's above the floor is cut off** on the treadmill or on its card, at any point of its
crawl. That includes all that rides on its fingers, and its name in the parade is clear above all of it.
This is only tested.

**A hand that's sent to work is saved, or the page says that it isn't.** This is only tested.

**A saved hand that can be read is never lost because another can't be.** Only one step of this is proved.
Once a damaged crew has been split into entries, the hands that can be read, if there are any, are all
kept, in order, and no others. Splitting it, reading each hand and saving the crew again are only tested.

These are checked each time that a crawl is planned, and the proofs rely on them:

- A finger has from two to six bones, and no bone or palm is far off the board.
- The palm is held at most 10,000 high, and sways by at most 12.
- Each finger is down for some of its step and up for some, and takes whole steps in a cycle.

These are only tested:

- The board, the treadmill, the parade, the bench and the cards show each stroke once, and each bone
  at its length. The SVG matches the poses, and the step chart matches the crawl.
- No fingertip goes below the floor.
- The choice of crawl, that a hand gets anywhere, and that a standing hand has a finger down unless
  it's jumping.
- The parade loses nobody, and hands in a lane don't run into each other.
- Drawing, erasing, undo, saving and links.
- The board's marks, hints and reasons, and that it fits a phone with its tools, upright or sideways.
- No message covers the tally or, at 1280 by 800, the hand under the lamp.

## Limits

- With no Palm label, the choice of palm is a guess, which is sometimes wrong.
- A loop that runs on by more than about two thirds of a turn, or strays more than 14 from its first
  lap, is read as a line. So it may be a decoration, or a finger that goes all round its outline.
- An outline that's left well open, or that curls back to the palm, may have its bones cut a corner.
- A wide outlined finger is touched by its bones, so a small decoration on its outline may be towed. But
  it's picked by its outline, so Eraser, Label and Move miss its bones.
- A wide palm with just one finger, which points up, may skate and not roll over.
- A line right through the palm is a decoration until it's snipped, since one stroke can't be two
  fingers.
- Tape can't join a stroke to itself, so it can't close a loop that was left open.
- Move can't take ink off the board. So a towed part at an edge stops the whole hand from going that
  way until it's moved itself, even if it's only a dot, and nothing says why.
- There's no physics. A hand can balance where a real one would topple, and its fingers can cross. A
  nub that's pressed against the floor may flop from side to side.
- A spiral, a tangle, or a zigzag with more corners than knuckles may go more than 20 below the floor, if
  nothing that its finger tries keeps it up. Its knuckles still go no more than 10 below.
- What rides on a finger may dip into the floor, and a big shoe may be almost wholly under it.
- One press retires a hand. It can be brought back for ten seconds, but not after a reload.
- A remix or a link replaces an unsent drawing without asking. Undo restores its strokes, but not its
  name or its paint, and forgets at a reload.
- A killed browser may lose the last minute's hands.
- A hand of over 200 strokes can't be shared, and is said to have too much ink, however little it has.
- If damage breaks the saved crew's JSON, the number of hands that couldn't be read is an estimate.
- Drawing, erasing and repairing need a pointer. Only the first to touch the board counts, so a resting
  hand shuts out a stylus.

## The code

It's all in site/src. The rules have no vars or views, and each builds on those before it,
except that planning a crawl also poses it, to rehearse it, and that Move looks at the palm.

| Files | What they do |
|-|-|
| geometry, lines, sketch | Points, rigid turns and strokes |
| snip, tape, labels, move | Repair a drawing's strokes |
| palm, curl, finger, hand | Sort the strokes into parts, and find the knuckles |
| hinge, limb | Bend a finger to reach a point |
| stance, rhythm, gait, crawler | Plan a crawl |
| pose, towing, laps | Place every part at any moment, and start the treadmill over |
| rehearsal, remedy | Find a finger that a plan would sink, and list what it can try |
| room | Measure a crawling hand, so that a picture can fit it |
| worker, parade, link, doodle | Finished hands, their parade, their links, and made-up ones |
| saved_crew | Read and write the crew, however it's been damaged |

The longer lemmas are in site/src/proofs. The page's state is mostly in drawing, crew and clock, and
app leads to its views.

It uses Stet's look, icons, menus, toasts, tooltips, shortcuts and undo. It leaves out extra/data_table, since
the step chart is a diagram and the crew is a gallery of pictures, with nothing to sort or filter. It
also leaves out extra/gestures, which pans and zooms, where the board needs every point of a stroke.
