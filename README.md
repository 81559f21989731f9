# Scribbles That Crawl to Work

Draw a blob with some lines sticking out, and it becomes a runaway robot hand. The page finds the
palm, puts knuckles at the fingers' sharpest bends, and works out a crawl, which the hand tries on a
treadmill as you draw. Paint it, name it and press **Send to work**, and it joins the parade to the
workbench.

- **Scribble one for me** draws a hand for you, and works from the keyboard.
- The crew is kept in your browser. From a hand's card you can remix it, retire it, or copy a link
  that holds the whole drawing. A link has room for 200 strokes and a good deal of ink.
- The button on the workbench pauses everything. The page starts paused if you've asked your device
  for less motion.

It's HTML and SVG, written in Stet. Stet's pages are experimental, and this one has only been tried
in Chromium.

    stet run --watch    # serves the page, and needs Node 22.15 or later
    stet test           # needs Chromium too
    stet prove
    stet release        # writes the site to site/dist

## What a drawing becomes

The most blob-like stroke is the **palm**. A line that starts or ends near it and sticks out is a
**finger**, and so is a thin loop, whose bones go up its middle. A finger has a knuckle at each of
up to four sharp bends, and one more if it would otherwise be too stiff. Anything else is a
**decoration**. That rides on the palm if it touches it, or on a finger if it's small, and is
otherwise towed on a string.

A hand that's drawn waving rolls over onto its fingers. Those that can tread decide the crawl, by the
first of these that fits, and the others trail along.

| Fingers that can tread | Crawl |
|-|-|
| None | **Skate:** it rides a skateboard |
| One | **Heave:** the palm moves only while the finger is down |
| Too low, or too far to one side, to stand on | **Claw:** they take turns to haul the palm |
| Mostly crooked | **Bounce:** all at once |
| One is half as long again as another | **Limp:** the short ones take extra steps |
| Short | **Scuttle:** two teams |
| Two long ones | **Strut:** by turns |
| More long ones | **Ripple:** a wave from back to front |

## The rules that it keeps

**Every stroke becomes exactly one body, finger or decoration.** This is proved for any drawing that
isn't blank, and so is that there are no other parts. Which kind a stroke becomes is only tested.

**A finger too short to reach the floor is never given a step.** This is proved, where too short
means that its bones add up to less than the height of its root when the hand is at rest. Working out
that height, and giving steps to the fingers that are long enough, are only tested. A finger that
could only touch the floor on tiptoe gets no step either.

**Bones keep their drawn lengths.** It's proved that in every pose, each bone's two joints are as far
apart as its ends are on the board, up to rounding. The squares of the two lengths differ by 0.001
at most, on a board 720 wide, for a fingertip within ten million units of the start. Cutting a stroke
into bones is only tested. The treadmill, the parade and the cards each scale a whole hand to fit.

**A planted fingertip stays put until it is lifted.** It's proved that if a finger isn't lifted
between two poses, its tip is at the very same spot on the floor in both.

The proofs are about the poses, and say nothing of a call that panics. These are only tested:

- The SVG on the screen matches the poses, and the step chart matches the crawl.
- Every finger stays joined to the palm, and no fingertip goes below the floor.
- The choice of crawl, and that a standing hand has a finger down unless it's jumping.
- The parade loses nobody, and hands in a lane don't run into each other.
- Drawing, erasing, undo, saving and links.

There's no physics. A hand can balance where a real one would topple, its fingers can cross, and now
and then the knuckle of a very twisted finger dips into the floor.

## The code

It's all in site/src. The rules have no vars or views, and each builds on those before it.

| Files | What they do |
|-|-|
| geometry, lines, sketch | Points, rigid turns and strokes |
| palm, finger, hand | Sort the strokes into parts, and find the knuckles |
| limb | Bends a finger to reach a point |
| stance, rhythm, gait, crawler | Plan a crawl |
| pose, towing | Place every part at any moment |
| worker, parade, link, doodle | Finished hands, their parade, their links, and made-up ones |

The page's state is mostly in drawing, crew and clock, and app leads to its views.

It uses Stet's look, icons, toasts, tooltips, shortcuts and undo. It leaves out extra/data_table, since
the step chart is a diagram and the crew is a gallery of pictures, with nothing to sort or filter. It
also leaves out extra/gestures, which pans and zooms, where the board needs every point of a stroke.
