// Wherever a hand is scaled to fit, all of it that's above the floor shows.
import test_tabs { BrowserTab, css, wait }
import ./pose { Pose }
import ./scribbles {
  crooked_strokes, curly_strokes, hand_of, line, ring, strutter, wild_strokes, with_trinkets,
}
import ./sketch { Stroke }
import ./specimens { wide_clawer, wide_heaver }
import ./towing { trailers }
import ./visitor { crawl, numbers, return_to, tally }

fn with_a_head() -> List<Stroke> {
  strutter() + [line([(360.0, 120.0), (360.0, 85.0)]), ring(360.0, 45.0, 40.0)]
}

fn with_an_antenna() -> List<Stroke> {
  strutter() + [line([(360.0, 120.0), (360.0, 70.0)]), ring(360.0, 40.0, 30.0)]
}

fn expect_inside(tab: BrowserTab, picture: Str) {
  (frame, box) = (tab.bounding_box(css(picture)), tab.bounding_box(css("{picture} .ornament")))
  expect frame.x < box.x and box.x + box.width < frame.x + frame.width
  expect frame.y < box.y and box.y + box.height < frame.y + frame.height
}

test "a head is all on the treadmill and on its card, and under its name" with test_tabs {
  set_time_limit(120s)
  tab = return_to(each(with_a_head(), with_an_antenna()))
  expect tally(tab) == "5 strokes: 1 palm, 3 fingers, 1 decoration" and crawl(tab) == "Strut."

  // A cycle takes 1.3 seconds.
  for _ in 0..14 {
    wait(100ms)
    expect_inside(tab, ".treadmill")
  }

  tab.click("Send to work")
  expect_inside(tab, ".member .picture")
  for _ in 0..14 {
    wait(100ms)
    name = tab.bounding_box(css(".marcher .name"))
    expect name.y + name.height < tab.bounding_box(css(".marcher .ornament")).y
  }
}

// Where all of a hand's ink is drawn.
fn ink_at(crawler: Crawler, tick: Size) -> List<Point> {
  (hand, posed) = (crawler.hand, Pose.of(crawler, tick))
  var points = hand.palm.ink.map(point => posed.body.apply(point)), towed = trailers(crawler, tick)
  for f, finger in hand.fingers {
    for b, bone in finger.bones {
      points += bone.ink.map(point => posed.fingers[f].placement(b, bone).apply(point))
    }
  }

  for part in hand.decorations {
    placement = match part.mount {
      :on_palm => posed.body
      :on_bone(f, b) => posed.fingers[f].placement(b, hand.fingers[f].bones[b])
      :towed => towed.remove(0).placement
    }

    points += part.ink.map(point => placement.apply(point))
  }

  points
}

// Every picture leaves more than a twentieth of the hand's height to spare.
test "all of any hand's ink that's above the floor stays in the room that it's given" (seed: u32) {
  strokes = each(wild_strokes(seed), crooked_strokes(seed), curly_strokes(seed))
  crawler = Crawler(hand_of(with_trinkets(strokes, seed)))
  origin = each(Origin.all)
  room = room_for(crawler, origin: origin)
  slack = max(room.height(), 200.0) / 20.0
  for tick in 0..cycle by 131 {
    above = ink_at(crawler, tick).filter(point => point.y <= 1.0)
    x = if origin == :palm { crawler.travel(tick) } else { crawler.stride * F64(tick) / F64(cycle) }
    box = lines.bounds(lines.relative_to(above, Point(x, 0.0)))
    expect room.top - slack <= box.top
    expect room.left - slack <= box.left and box.right <= room.right + slack
  }
}

test "a hand that lurches, or rides a long skateboard, stays on the treadmill" with test_tabs {
  set_time_limit(120s)
  pillar = line([(340.0, 10.0), (380.0, 10.0), (380.0, 410.0), (340.0, 410.0), (340.0, 10.0)])
  skater: List<Stroke> = [pillar, line([(0.0, 449.0), (720.0, 449.0)])]
  (strokes, style) = each((wide_heaver(), "Heave."), (wide_clawer(), "Claw."), (skater, "Skate."))
  tab = return_to(strokes)
  expect crawl(tab) == style

  // Each of these is as wide as the treadmill allows.
  width = room_for(Crawler(hand_of(strokes)), origin: :camera).width()
  expect (width * numbers(tab, ".camera", "transform")[2]).is_near(410.0, 1e-6)

  frame = tab.bounding_box(css(".treadmill"))
  for _ in 0..20 {
    wait(200ms)
    for box in tab.bounding_boxes(css(".treadmill :is(.ink, .rivet, .pad, .deck)")) {
      expect frame.x < box.x and box.x + box.width < frame.x + frame.width and frame.y < box.y
    }
  }
}
