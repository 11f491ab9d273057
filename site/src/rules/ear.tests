import random
import ./column { Hearing }
import ./scale { Leap }

fn ear_after(hearings: [(Int, Int)]) -> Ear {
  var ear = Ear {}
  for (played, written) in hearings { ear.learn(Hearing { played, written }) }
  ear
}

fn draws(ear: Ear, tunes_done: Int) -> List<Leap> {
  var rng = random.new(5)
  List.filled_by(1000, _ => ear.choose_leap(tunes_done, edit rng))
}

test "a shrunk leap is more trouble than one that's stretched or reversed" {
  ear = ear_after([(2, 3), (4, 3), (-3, 3), (5, 5)])
  expect [ear.trouble(4), ear.trouble(2), ear.trouble(-3), ear.trouble(5)] == [3, 2, 2, 0]
  expect ear.troubles() == [4, -3, 2]
}

test "up and down are different leaps" { expect ear_after([(4, 3)]).trouble(-4) == 0 }

test "three right hearings clear one shrink" {
  expect ear_after([(4, 3), (4, 4), (4, 4)]).trouble(4) == 1
  expect ear_after([(4, 3), (4, 4), (4, 4), (4, 4)]).troubles() == []
}

test "trouble has a ceiling, and only the latest hearings are kept" {
  ear = ear_after(List.filled(20, (4, 2)) + [(4, 3)])
  expect ear.trouble(4) == 9
  expect ear.recent(4) == [2, 2, 2, 2, 2, 2, 2, 2, 2, 2, 2, 3]
}

test "the usual miss is the commonest one, or else the latest" {
  expect ear_after([(4, 4), (4, 4), (4, 4), (4, 3), (4, 3), (4, 2)]).usual_miss(4) == 3
  expect ear_after([(4, 3), (4, 2)]).usual_miss(4) == 2
  expect ear_after([(4, 4)]).usual_miss(4) is none
}

test "troublesome leaps are drawn in proportion to their trouble" {
  drawn = draws(ear_after([(4, 3), (4, 3), (-2, -3)]), 0)
  expect drawn.all(leap => leap is 4 | -2)
  expect 700 < drawn.count(leap => leap == 4) < 800
}

test "a new listener may get any leap, and so may anyone on every fourth tune" {
  expect Set.of(draws(Ear {}, 0)).size == 14
  expect Set.of(draws(ear_after([(4, 3)]), each(3, 7))).size == 14
}

test "scouting favors a leap that hasn't been tried" {
  drawn = draws(ear_after([(3, 3), (3, 3), (3, 3)]), 0)
  expect drawn.count(leap => leap == -3) > 3 * drawn.count(leap => leap == 3)
}
