// Draws the towers.
import browser
import ../rules/wear { lingering }
import ./aftermath { daylight, share_lit, warped }
import ./litter { litter_on }
import ./motion { fraction, quay_y, scatter }
import ./paint { Color, Pen, aside, cream, gold, gray, white }
import ./scene { Scene }
import ./skyline { Roof, Row, Tower }

const window_pitch = 15.0
const floor_height = 20.0

// Each is drawn for a tower that's 60 wide, from the middle of its top.
table outline(roof: Roof) -> Str {
  :flat    => "M-32 4V-3H32V4Z"
  :stepped => "M-22 1V-16H-13V-30H-2V-50H2V-30H13V-16H22V1Z"
  :spire   => "M-26 1L-8-30L0-66L8-30L26 1Z"
  :dome    => "M-24 1C-24-20-10-27-2-28V-40H2V-28C10-27 24-20 24 1Z"
  :tank    => "M2 1V-26L13-35L24-26V1H20V-8H6V1ZM-22 1V-12H-12V1Z"
}

pub fn draw_row(pen: Pen, scene: Scene, row: Row) {
  parting = if row is :hotel | :lot { 0.0 } else { lingering(scene.now, scene.traces, :twin) }
  for planned in scene.towers {
    if planned.row != row { continue }
    tower = warped(scene, planned)
    sides: List<F64> = if parting > 0.0 { [-1.0, 1.0] } else { [0.0] }
    for side in sides {
      x = tower.x + side * parting * (tower.width / 2.0 + 5.0)
      aside(pen, () => draw_tower(pen, scene, Tower { ..tower, x }))
    }
  }
}

fn draw_tower(pen: Pen, scene: Scene, tower: Tower) {
  pen.transform(1, 0, -tower.lean, 1, tower.x, quay_y)
  pen.translate(0, -tower.height)
  roof_scale = min(tower.height / 120.0, 1.0)
  wall = wall_color(scene, tower)
  pen.fill_style = wall.css()
  pen.fill_rect(-tower.width / 2.0, 0, tower.width, tower.height)
  aside(pen, () => {
    pen.scale(tower.width / 60.0, roof_scale)
    pen.fill(Path2D(outline(tower.roof)))
  })

  // One side catches the light, which parts each tower from the one behind it.
  pen.fill_style = wall.toward(white, 0.2).css()
  pen.fill_rect(tower.width / 2.0 - 7.0, 0, 7, tower.height)
  draw_windows(pen, scene, tower)
  if litter_on(scene, tower) is some(litter) {
    perch_y = if tower.roof is :flat | :tank { 0.0 } else { -22.0 * roof_scale }
    litter.sprite.stand(pen, 0.0, perch_y, litter.size * tower.width / 250.0, scene.seconds)
  }
}

fn wall_color(scene: Scene, tower: Tower) -> Color {
  level = if tower.row == :far { 0.29 } else { 0.05 }
  stone = gray(level + 0.09 * scatter(tower.id, 1) + 0.16 * daylight(scene))
  stone.toward(
    gold,
    min(lingering(scene.now, scene.traces, :gold), 1.0) * (0.3 + 0.4 * scatter(tower.id, 2)),
  )
}

fn draw_windows(pen: Pen, scene: Scene, tower: Tower) {
  share = share_lit(scene)
  columns = ((tower.width - 10.0) / window_pitch).to_int_clamped(1, 9)
  left = -F64(columns) * window_pitch / 2.0

  pen.begin_path()
  for floor in 0..((tower.height - 8.0) / floor_height).to_int_clamped(0, 30) {
    for column in 0..columns {
      // Each room keeps its own hours, so now and then a light goes on or off.
      habit = fraction(scatter(floor * 9 + column, tower.id) + scene.seconds * 0.002)
      if habit < share {
        pen.rect(left + F64(column) * window_pitch, 10.0 + F64(floor) * floor_height, 8, 11)
      }
    }
  }

  pen.fill_style = cream.css(if tower.row == :far { 0.32 } else { 0.92 })
  pen.fill()
}
