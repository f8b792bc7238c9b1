import ../rules/timetable { night_length }
import ../rules/words { Word }
import ./scene { scene_after }

fn first_pose(scene: Scene) -> Pose { pose(scene, scene.traces[0]) }

test "every relic comes to rest in the frame, and is smaller each night" {
  for word in Word.all {
    nightly = List.filled_by(6, night => first_pose(scene_after(List.filled(night + 1, word))))
    expect nightly.all(at => at.x == 310.0 and 300.0 < at.y < 700.0)
    for night in 1..6 { expect nightly[night].size < nightly[night - 1].size }
  }
}

test "on its last morning a relic goes to the very spot where its statue will be" {
  last = first_pose(scene_after([:moon, :owl, :tea, :cat, :pear, :net], ms: night_length - 1))
  expect last.x.is_near(plinth_x(0), 0.1) and last.y.is_near(plinth_y, 0.1)
  expect last.size.is_near(statue_size, 0.01)
}

test "no two standing relics share a lot" {
  scene = scene_after(List.filled(each(6..=12), Word.owl))
  expect Set.of(scene.traces.map(trace => pose(scene, trace).x.to_int_clamped())).size == 6
}
