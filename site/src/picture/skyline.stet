// The towers that a seed builds.
import random
import ./motion { frame_width, quay_y }

pub const hotel_roof_y = 285.0
pub const lot_roof_y = 478.0

// Each night's marvel takes the next of these lots, whose last tenant has just been cleared away.
// They alternate across the hotel, so that the newest two never crowd each other.
const lots = [310.0, 885.0, 470.0, 1050.0, 150.0, 735.0]

pub type Row = far | hotel | tall | lot | waterfront
pub type Roof = flat | stepped | spire | dome | tank

// `x` is the middle of the tower's foot. `lean` is how far its top is moved for each unit of
// height.
pub data Tower { id: Int, row: Row, roof: Roof, x: F64, width: F64, height: F64, lean: F64 = 0.0 }

pub fn lot_x(night: Int) -> F64 { lots[night % lots.size] }

// Lists the towers from back to front.
pub fn towers(seed: u32) -> List<Tower> {
  var rng = random.new(seed), all = List<Tower>()
  for block in 0..22 {
    x = F64(block) * 57.0 + rng.float() * 20.0
    build(
      edit all,
      :far,
      any_roof(edit rng),
      x,
      42.0 + rng.float() * 26.0,
      120.0 + rng.float() * 130.0,
    )
  }

  for x in [40.0, 215.0, 395.0, 790.0, 985.0, 1160.0] {
    build(
      edit all,
      :tall,
      any_roof(edit rng),
      x,
      50.0 + rng.float() * 16.0,
      185.0 + rng.float() * 85.0,
    )
  }

  // The hotel widens in two steps on its way down.
  for (width, height) in [(96.0, quay_y - hotel_roof_y), (124.0, 236.0), (156.0, 150.0)] {
    build(edit all, :hotel, :flat, frame_width / 2.0, width, height)
  }

  for x in lots { build(edit all, :lot, :flat, x, 96.0, quay_y - lot_roof_y) }
  for block in 0..15 {
    x = F64(block) * 84.0 + rng.float() * 24.0
    build(
      edit all,
      :waterfront,
      any_roof(edit rng),
      x,
      52.0 + rng.float() * 30.0,
      34.0 + rng.float() * 36.0,
    )
  }

  all
}

fn any_roof(edit rng: random.Rng) -> Roof { Roof.all[rng.below(Roof.all.size)] }

fn build(edit all: List<Tower>, row: Row, roof: Roof, x: F64, width: F64, height: F64) {
  all.push(Tower { id: all.size, row, roof, x, width, height })
}

expect towers(1) == towers(1) and towers(1) != towers(6)
