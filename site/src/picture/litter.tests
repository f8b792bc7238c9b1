import ./scene { scene_after }

fn snowy_roofs(words: [Word]) -> Int {
  scene = scene_after(words)
  scene.towers.count(tower => litter_on(scene, tower)?.sprite == trimmings.snowdrift)
}

test "snow covers the six tall roofs and the fifteen low ones, and is slowly cleared" {
  counts = List.filled_by(7, nights => snowy_roofs([Word.winter] + List.filled(nights, Word.lion)))
  expect counts[0] == 21 and 0 < counts[2] < 21 and counts[6] == 0
  expect counts == counts.sorted().reversed()
}

expect snowy_roofs([:winter, :lion, each(Word.broom, :noon)]) <= 1
