# Scribbles That Crawl to Work

This is a web page for children. Draw a blob with some lines sticking out, and it becomes a runaway robot
hand. The page finds the palm, gives the fingers knuckles and works out a crawl, which the hand tries on
a treadmill as you draw. A finished hand joins a parade to the workbench.

## Run it

The page is HTML and SVG, written in Stet. Stet's pages are experimental, and this one has only been
tried in Chromium.

    stet run --watch    # serves the page, and needs Node 22.15 or later
    stet test           # needs Chromium too
    stet prove
    stet release        # writes the site to site/dist

Draw a hand, or press **Scribble one for me**. Then choose a paint, type a name and press **Send to
work**. For an example, open this link while the page is being served:

    http://127.0.0.1:8080/#62-blue.5275737479.bo50au6g966g8c50963kau3kbo50.966g8caa.au6gboaa

The page says "Someone sent you a hand! It's on the drawing board." The tally under the board reads
"3 strokes: 1 palm, 2 fingers, 0 decorations", and the test track says "Strut. Two long fingers take
turns, like legs." Press **Send to work**, and the page says "Rusty is off to work!"

## What's proved

The proofs cover what the page works out, for any drawing that isn't blank, however it's been repaired.
They don't cover what it shows. Lengths are in the board's units, and the board is 720 wide. A pose is
where a hand's parts are at one moment.

- **Every stroke becomes exactly one body, finger or decoration,** and there are no other parts. The
  palm and the decorations keep their ink, and no decoration rides on a bone that isn't there.
- **Bones keep their drawn lengths.** In every pose, each bone starts where the last one ends, and its
  ink runs from one of its joints to the other. That holds to within rounding, for the first ten million
  units of a crawl.
- **A planted fingertip stays put until it is lifted.** The hand on the treadmill starts over every
  1,000 strides, and that skips no part of any step.
- **Every finger's root moves with the palm,** to within 0.1 across and down, for the first 100,000
  strides. That holds whether it's planted, lifted or trailing.
- **A finger too short to reach the floor is never given a step.** Too short means that its bones add up
  to less than the height of its root when the hand is at rest.
- **A finger that's less than a third as long as the longest that treads gets no step,** to within a
  millionth.
- **Any other finger gets a step,** if it's at least 30 long, has a knuckle at least a sixth of its
  length from each end, and isn't on tiptoe. It's on tiptoe if its root's distance from the floor, plus
  the palm's sway, is over 88% of its length. A skater is judged as if it had got off its board, and
  swayed by just over 12.
- **Snip and Tape lose no drawn point.** Snip adds only the cut points that it found, and keeps each
  stroke in which it found none. Tape adds no point, leaves one unlabelled stroke in place of two, and
  keeps the others as they were and in order.
- **A label stays with its own stroke.** Choosing one changes no ink and no other label, except that a
  new Palm leaves no other.
- **Labels are obeyed.** The palm is a stroke labelled Palm if there is one, and otherwise an unlabelled
  one if there is one. A stroke labelled Decoration is never a finger. One labelled Finger is a
  decoration only if it was found not to be attached, or not to stick out.
- **A move shifts all that it took alike, and nothing else.** It goes as far as it's asked to, across
  and down, unless what it took reaches an edge first. Labels and the drawing order don't change.
- **A saved hand that can be read is kept when another can't be.** Once a damaged crew has been split
  into entries, the hands that can be read, if there are any, are all kept, in order, and no others.

The proofs rely on some limits that are checked each time that a crawl is planned. A finger has from two
to six bones, and no bone or palm is far off the board. The palm is held at most 10,000 high, and sways
by at most 12. Each finger is down for some of its step and up for some, and takes whole steps in a
cycle.

## What's only tested

**Every other rule in this file is only tested,** and so is that the working out always ends without an
error. These are the steps on either side of the proofs, which are easy to mistake for proved:

- A finger's bones follow all of its stroke, and its root is at the palm to begin with. Every finger of
  30 or more has a knuckle that's a sixth of its length from each end.
- The hand is held at a sensible tilt and height, and each root's height is worked out rightly from
  those. The proofs about steps take all that as given.
- The right stroke is picked, cut or joined, and is rightly judged to be attached and to stick out. Snip
  and Tape keep the line between the points that they keep.
- A damaged crew is split rightly, and each hand in it is read and saved again.
- The SVG matches the poses, and the step chart matches the crawl. The board, the treadmill, the parade,
  the bench and the cards show each stroke once, and each bone at its length. The camera and the belt
  hide the treadmill's starting over.

## What a drawing becomes

Unless a label says otherwise, the most blob-like stroke is the **palm**.

A line that starts or ends near the palm and sticks out is a **finger**, and a bracket bridges any gap.
So is a thin loop that sticks out, wherever it was begun, and its bones go up its middle. A finger has a
knuckle at each of up to four sharp bends, and one more if it would otherwise be too stiff. One with a
loop or a curl, where its line turns a bit more than half way round, may get up to five others instead,
so that its bones are nearly straight. It then uncoils as it crawls.

Anything else is a **decoration**. It rides on the palm if it's within 14 of the palm or of a decoration
that rides there, whatever order they were drawn in. Otherwise it rides on a finger whose bones are that
near, if it's at most 90 across, or else is towed on a string. A round loop on the palm is an eye, and a
palm with no face gets a lens.

A loop may run on past its start by up to half a turn, within 14 of its first lap. It's then read as if
it had been closed there, whatever part it is and whatever its label. The overshoot is still ink, which
is shown, saved and snipped.

## How a hand crawls

A hand that's drawn waving usually rolls over onto its fingers. Only those that get a step decide the
crawl, by the first of these that fits, and the most cramped of them sets the stride.

| Fingers that get a step | Crawl |
|-|-|
| None | **Skate:** it rides a skateboard |
| One | **Heave:** the palm moves only while the finger is down |
| Too low, or too far to one side, to stand on | **Claw:** they take turns to haul the palm |
| Mostly crooked | **Bounce:** all at once |
| One is half as long again as another | **Limp:** the short ones take extra steps |
| Short | **Scuttle:** two teams |
| Two long ones | **Strut:** by turns |
| More long ones | **Ripple:** a wave from back to front |

Every hand gets somewhere, and a standing hand has a finger down unless it's jumping. A finger trails
along with no step if it's too short, on tiptoe, a nub that couldn't step 8, or too small to keep up, and
the chart gives the first of those reasons that fits. The hand may still crouch until a small one touches
the floor.

A finger flexes all of its knuckles together, and a knuckle never changes sides. If flexing would hardly
shorten it, as with a long line that has a small kink, it hinges at the knuckle nearest its middle.

**No fingertip goes below the floor, and no knuckle goes more than 10 below.** No part of a finger that
ends in one loop, or is one curl, goes more than 20 below. These are tested on hands that are drawn at
random. To keep them, each crawl is rehearsed before it's shown. A finger whose knuckles or ink would go
deeper flexes the other way, keeps to one end of its step, or arches at its middle knuckle alone, and one
that trails is swept back. It does so for the whole crawl, and keeps its step.

The treadmill, the parade and the cards each scale a whole hand to fit. **No part that's above the floor
is ever cut off** on the treadmill or on a card, even if it rides on a finger, and the hand's name in the
parade is clear above all of it. The parade loses nobody, and hands in a lane don't run into each other.

## Drawing and repairing

A line on the board says what the chosen tool does, and gives a hint after a miss. Each repair is one
step, and one undo puts the drawing back exactly. A drag or a tap that changes nothing makes no step. A
tap counts where it's let go, and a touch that the browser interrupts repairs nothing.

**Scribble one for me** draws a hand for each crawl but Skate in turn, and works from the keyboard.
**Eraser** takes every stroke within 14. If the page misreads a hand, four more tools repair it.

**Snip** cuts along the straight line from press to release, to the nearest unit.

- A stroke that's crossed once becomes two unlabelled ones.
- One that's crossed twice becomes the piece between the crossings, and the rest, joined straight across
  the gap. The one with less ink, counting that join, is labelled Finger, and the other is unlabelled. In
  a tie, the piece between is the Finger.
- If any stroke is crossed more often, nothing changes, and the page says to snip one finger at a time.
- The piece with the stroke's start keeps its place in the drawing order, and the other comes next.
- Touching isn't crossing. So it doesn't count if the snip ends on a stroke, or a stroke ends on the
  snip, even where a loop's two ends meet. A stroke that runs along the snip and leaves on the other
  side is cut where it first meets it.

**Tape** takes the nearest end, and the nearest end of another stroke, both within 26 of the tap. Ties go
to the earlier stroke, then to its start. The two are joined straight between those ends, and keep the
earlier one's place and direction.

**Label** takes the nearest stroke within 14 of the tap, or the latest in a tie, and offers Palm, Finger,
Decoration, or Guess to remove the label. The board marks the stroke with P, F or D. If the label can't
be obeyed, the mark is red and the board says why. Labels outlast erasing, undo, a reload, the crew and
links.

- Labelled strokes still count as attached when the palm is guessed. If every stroke is labelled and none
  is Palm, it's guessed among all, and a label is overruled.
- Finger makes a finger of any stroke that's attached and sticks out, and a loop's bones go up its
  middle, however fat it is. It's attached if an end, or any part of a closed loop, is within 26 of the
  palm, and it sticks out if it gets 12 further away than that. A loop is closed if the gap between its
  ends is under a tenth of the way round it. A stroke that doesn't qualify keeps its label, and becomes a
  finger once it does.

**Move** picks a stroke at the press as Label would, or else the palm if the press is inside it.

- The palm takes the whole drawing along, towed parts and all. Any other stroke moves alone.
- What's taken follows the pointer in whole units. It stays on the board, and can slide along an edge.
- The board shows the drag, and the hand is read afresh when it's let go.
- A press that takes nothing gets its hint at once, and picks nothing up on its way.
- If an undo or a redo changes the drawing during a drag, the move is dropped.

## The crew, links and saving

The crew is kept in your browser. Sending a hand moves the board on to the next paint. From a hand's card
you can remix it, which brings back its strokes and paint, retire it, or copy a link that holds the whole
drawing. A link has room for a name of 20 characters, 200 strokes and a good deal of ink. One that has
more, has been cut short or has two Palms is refused.

A drawing that hasn't been sent outlasts a reload, but not its tab. So the browser is told to ask before
it's left, as it is when the crew couldn't be saved.

**A hand that's sent or brought back is saved, or the page says that it isn't.** The message names it,
and offers the link that will keep it, or says that it's too big for one. It stays until it's answered,
or the hand is saved or retires. The hand still joins the crew, and is saved with the next change that
can be.

If some saved hands can't be read, the page says how many until the crew is next changed. Their text
stays in the saved crew for good, under `set_aside`. If no hand in a damaged crew can be read, the page
says so, and the regulars stand in.

## The window

The board and its tools fit a phone, upright or sideways. Sideways, from 568 by 320 up, they all show at
once. The board is then at least 370 wide, and a swipe in the strip at either side scrolls the page.

No message covers the tally. In a window that's over 1,180 wide, none covers the hand under the
workbench's lamp either, which is tested at 1280 by 800.

The button on the workbench pauses everything. The page starts paused if you've asked your device for
less motion.

## Limits

Reading a drawing:

- With no Palm label, the choice of palm is a guess, which is sometimes wrong.
- A loop that runs on by more than about two thirds of a turn, or strays from its first lap, is read as a
  line. So it may be a decoration, or a finger that goes all round its outline.
- An outline that's left well open, or that curls back to the palm, may have its bones cut a corner.
- A wide outlined finger is touched by its bones, so a small decoration on its outline may be towed. But
  it's picked by its outline, so Eraser, Label and Move miss its bones.
- A line right through the palm is a decoration until it's snipped, since one stroke can't be two
  fingers.

Crawling:

- A wide palm with just one finger, which points up, may skate and not roll over. The chart then calls
  that finger too short.
- There's no physics. A hand can balance where a real one would topple, and its fingers can cross. A nub
  that's pressed against the floor may flop from side to side.
- The ink of a spiral, a tangle, or a zigzag with more corners than knuckles may go more than 20 below
  the floor.
- What rides on a finger may dip into the floor, and a big shoe may be almost wholly under it.
- A hand of nearly 200 crooked fingers takes a second or more to work out, at each stroke.

The tools:

- Drawing, erasing and repairing need a pointer. Only the first to touch the board counts, so a resting
  hand shuts out a stylus, and leaves a dot.
- Tape can't join a stroke to itself, so it can't close a loop that was left open.
- A towed part at an edge, even a dot, stops the whole hand from being moved that way, and nothing says
  why.

Keeping work:

- One press retires a hand. It can be brought back for ten seconds, but not after a reload.
- A remix or a link replaces an unsent drawing without asking. Undo restores its strokes, but not its
  name or its paint, and forgets at a reload.
- A phone may not ask before a tab is left, and a killed browser may lose the last minute's hands.
- If another tab changes the crew while this one has unsaved hands, this one can't save them later.
- A hand that has too many strokes for a link is said to have too much ink, however little it has.
- If damage breaks the saved crew's JSON, the number of hands that couldn't be read is an estimate.

## The code

It's all in site/src. The rules have no vars or views, and each row builds on those above it, except
that planning a crawl also poses it, to rehearse it.

| Rules | What they do |
|-|-|
| geometry, lines, sketch | Define points, rigid turns and strokes, and measure them |
| figure | Leaves out a stroke's overshoot, and says whether it's a loop |
| palm, loops, finger_line | Decide whether a stroke is a finger of a palm, and where its bones go |
| curl, finger | Find a finger's knuckles |
| palm_choice, hand | Guess the palm, and sort the strokes into parts |
| snip, tape, labels, move | Repair a drawing's strokes |
| remedy | Lists what a finger can try if it would sink, and in what order |
| hinge, limb | Bend a finger to reach a point |
| stance, tread, rhythm, gait, crawler | Plan a crawl |
| pose, towing, laps | Place every part at any moment, and start the treadmill over |
| rehearsal, room | Watch a crawl, to find a finger that sinks and to fit a picture round it |
| doodle, worker, parade, link | Make up hands, finish them, parade them and pack them into links |
| saved_crew | Reads and writes the crew, however it's been damaged |

| State and views | What they do |
|-|-|
| saving | Keeps things in the browser, and says when it can't |
| drawing, crew, clock | Hold the board, the crew and the time |
| finishing, sharing, clipboard | Send a hand to work, remix it, and open or copy its link |
| app, board, marks, track, treadmill, step_chart, workshop, scenery, roster | Show the page, starting from app |
| robot, svg | Draw a hand |

The longer lemmas are in site/src/proofs. Each file's tests are beside it, and phone.tests has the
phone's layout. The tests share their strokes in scribbles.tests and specimens.tests, their steps on the
page in visitor.tests, and their checks in crawl_checks.tests. A spec function or a test's own measure
may look like a copy of the code that it checks, and has to stay apart from it.

The page uses Stet's look, icons, menus, toasts, tooltips, shortcuts and undo. It leaves out
extra/data_table, since the step chart is a diagram and the crew is a gallery of pictures, with nothing
to sort or filter. It also leaves out extra/gestures, which pans and zooms, where the board needs every
point of a stroke.
