import ../rules/words { Word }
import ./scene { scene_after }

test "winter freezes a flood that came before it, and no later one" {
  expect Stain.frost.amount(scene_after([:tide, :owl, :winter])) == 1.0
  expect Stain.frost.amount(scene_after([:winter, :owl, :tide])) == 0.0
}

test "the ice goes when the flood is melted or drained" {
  expect Stain.frost.amount(scene_after([:tide, :winter, each(Word.melt, :drain, :noon)])) == 0.0
}

// The opacities of the gold, the tea and the ice.
fn stains_after(words: [Word]) -> List<F64> { washes(scene_after(words))[2..].map(it => it.1) }

test "new gold or tea has the water to itself for a night, and new ice just lies on top" {
  expect stains_after([:tide, :winter, :tea, :gold]) == [0.5, 0.0, 0.0]
  expect stains_after([:tide, :winter, :gold, :tea]) == [0.0, 0.55, 0.0]
  expect stains_after([:tide, :winter, :gold, :tea, :door]) == [0.5, 0.55, 0.6]
  expect stains_after([:tide, :gold, :tea, :winter]) == [0.5, 0.55, 0.6]
}
