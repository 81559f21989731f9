import ./crawl_checks { expect_a_sound_crawl }
import ./crawler { Crawler }
import ./gait { Style }
import ./scribbles { hand_of }

table usual_style(breed: Breed) -> Style {
  :spider  => :ripple
  :beetle  => :scuttle
  :spring  => :bounce
  :hobbler => :limp
  :stilts  => :strut
  :grabber => :claw
  :hook    => :heave
}

test "each breed shows off a different crawl, on all of its proper fingers" (
  breed: Breed,
  seed: u32,
) {
  crawler = Crawler(hand_of(breed.scribble(seed)))
  expect crawler.style == usual_style(breed)
  expect crawler.legs.count(leg => leg.step is not none) == breed.fingers
  expect_a_sound_crawl(crawler)
}
