import ../rules/timetable { marvel_begins, night_length }
import ../rules/words { Word }
import ./aftermath
import ./scene { scene_after }

fn first_pose(scene: Scene) -> Pose { pose(scene, scene.traces[0]) }

test "every relic comes to rest in the frame, and is smaller each night" {
  for word in Word.all {
    nightly = List.filled_by(6, night => first_pose(scene_after(List.filled(night + 1, word))))
    expect nightly.all(at => at.x == 310.0 and 300.0 < at.y < 700.0)
    for night in 1..6 { expect nightly[night].size < nightly[night - 1].size }
  }
}

test "on its last morning a relic goes to the very spot where its statue will be" {
  last = first_pose(scene_after([:moon, :owl, :tea, :cat, :pear, :net], ms: night_length - 1))
  expect last.x.is_near(plinth_x(0), 0.1) and last.y.is_near(plinth_y, 0.1)
  expect last.size.is_near(statue_size, 0.01)
}

test "no two standing relics share a lot" {
  scene = scene_after(List.filled(each(6..=12), Word.owl))
  expect Set.of(scene.traces.map(trace => pose(scene, trace).x.to_int_clamped())).size == 6
}

// Where every relic stands and how every tower leans, in the photograph's units.
fn layout(scene: Scene, relics: Int) -> List<F64> {
  scene.traces[..relics]
      .map(trace => at_rest(scene, trace))
      .flat_map(at => [at.x, at.y, 100.0 * at.size].list())
    + scene.towers.map(tower => aftermath.warped(scene, tower).lean * tower.height)
}

test "relics gain and lose prominence smoothly, and not before the marvel has begun" {
  set_time_limit(120s)
  words: List<Word> = [:tide, :moon, :lion, :noon, :train, each(Word.rain, :gale, :moon, :owl)]
  for ms in 16..night_length by 16 {
    (before, after) = (scene_after(words, ms: ms - 16), scene_after(words, ms: ms))
    (here, there) = (layout(before, 5), layout(after, 5))
    expect List.filled_by(here.size, i => (here[i] - there[i]).abs()).all(step => step < 1.0)
    if ms <= marvel_begins {
      expect after.traces.all(trace => after.prominence(trace) == 0.0)
    }
  }

  dawn = layout(scene_after(words, ms: night_length - 1), 6)[3..].list()
  dusk = layout(scene_after(words + [Word.door], ms: 0), 5)
  expect List.filled_by(dusk.size, i => (dawn[i] - dusk[i]).abs()).all(step => step < 1.0)
}

test "tonight's relic is inside the frame, on every lot" {
  for word in Word.all {
    for night in 0..6 {
      scene = scene_after(List.filled(night, Word.moon) + [word])
      at = pose(scene, scene.traces[night])
      reach = staging(word).reach * at.size
      expect reach < at.x < frame_width - reach
    }
  }
}
