import ../rules/timetable { word_is_spelled }
import ../rules/words { Word }
import ./scene { scene_after }

// How far the water is above the quay, in the last of these nights' photograph.
pub fn flood_after(words: [Word]) -> F64 { quay_y - water_level(scene_after(words)) }

test "the city is untouched when the first word has only just been spelled" {
  for word in Word.all {
    scene = scene_after([word], ms: word_is_spelled)
    expect fury(scene) == 0.0 and water_level(scene) == quay_y and daylight(scene) == 0.0
    expect scene.towers.all(tower => warped(scene, tower) == tower)
  }
}

test "the flood goes down a little every night, and is gone after six" {
  depths = List.filled_by(7, nights => flood_after([Word.tide] + List.filled(nights, Word.owl)))
  expect depths[0] == 62.0 and depths[6] == 0.0
  for night in 1..7 { expect depths[night] < depths[night - 1] }
}

test "the moon raises the flood, and the drain empties it" {
  expect flood_after([:tide, :owl, :moon]) > flood_after([:tide, :owl, :owl]) + 20.0
  expect flood_after([:tide, :owl, :drain]) < 0.0
}

test "the towers bend in a gale, and stand straight again a week later" {
  blown = scene_after([:gale])
  expect warped(blown, blown.towers[0]).lean < -0.1
  later = scene_after([Word.gale] + List.filled(6, Word.owl))
  expect later.towers.all(tower => warped(later, tower) == tower)
}

test "whatever came before, EELS lights every window and DREAM none, once they've been spelled" {
  set_time_limit(120s)

  // Any word, and then any two of those that change the light, or make a marvel last or fade.
  stirs: List<Word> = [:dream, :noon, :eels, :grow, :drain, :door]
  for first in Word.all {
    for pair in 0..36 {
      past = [first, stirs[pair / 6], stirs[pair % 6]].list()
      (eels, dream) = (past + [Word.eels], past + [Word.dream])
      expect (past, share_lit(scene_after(eels)) >= 1.0) == (past, true)
      expect (past, share_lit(scene_after(dream)) <= 0.0) == (past, true)
      expect share_lit(scene_after(eels, ms: word_is_spelled))
        == share_lit(scene_after(dream, ms: word_is_spelled))
    }
  }
}
