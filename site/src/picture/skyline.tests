// The moon and the sun stand behind every row but the far one, so they need a gap to be seen in.
test "in every city, there's a gap 75 wide above each lot" (seed: u32) {
  high = towers(seed).filter(tower => tower.row != :far and quay_y - tower.height < lot_roof_y)
  for x in lots {
    left =
      high.filter(tower => tower.x <= x).map(tower => tower.x + tower.width / 2.0).max() else 0.0
    right = high.filter(tower => tower.x > x).map(tower => tower.x - tower.width / 2.0).min()
      else frame_width
    expect left < x - 20.0 and right > x + 20.0 and right - left > 75.0
  }
}
