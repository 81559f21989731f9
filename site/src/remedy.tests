// Each remedy that a search comes to, with what it's meant to keep clear.
fn all_tries(take search: Search) -> List<(Concern, Remedy?)> {
  var tries: List<(Concern, Remedy?)> = [(search.concern, search.remedy())]
  while not search.is_over() {
    search.move_on()
    tries.push((search.concern, search.remedy()))
  }

  tries
}

test "a finger that trails tries each bend, and then keeps the last" {
  expect all_tries(Search(false, :knuckles)).map(it => it.1?.bend)
    == [none, :as_drawn, :flipped, :arched]
}

test "a finger whose ink no remedy keeps clear starts again, for its knuckles alone" {
  treads = each(false, true)
  tries = all_tries(Search(treads, :knuckles_and_ink))
  for_ink = tries.count(it => it.0 == :knuckles_and_ink)
  expect for_ink > 1 and tries[for_ink..] == all_tries(Search(treads, :knuckles))
}
