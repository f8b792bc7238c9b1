// Draws what fills the air on a marvel's own night.
import browser
import ../art/creatures
import ../art/nature
import ../art/objects
import ../art/sprite { Sprite }
import ../art/trimmings
import ../rules/easing { blend }
import ../rules/wear { arrival, lingering }
import ../rules/words { Word }
import ./aftermath { fury, water_level }
import ./motion { fraction, frame_height, frame_width, quay_y, scatter, wave }
import ./paint { Pen, aside, cream, glow, ice, segment, stroke, white }
import ./poses
import ./scene { Scene }
import ./skyline { lot_x }

type Drift = falling | rising | blowing | swarming | marching

type Weather =
  | calm
  | rays
  | downpour
  | wind
  | whirlpool
  | meshes
  | flurry(sprite: Sprite, drift: Drift, count: Int, size: F64)

table weather(word: Word) -> Weather {
  :rain or :grow or :whale => :downpour
  :moon or :noon or :melt  => :rays
  :gale                    => :wind
  :drain or :giant         => :whirlpool
  :net                     => :meshes
  :winter                  => :flurry(trimmings.snowflake, :falling, 110, 0.06)
  :gold                    => :flurry(trimmings.coin, :falling, 50, 0.11)
  :bloom                   => :flurry(trimmings.blossom, :falling, 50, 0.12)
  :trees                   => :flurry(trimmings.leaf, :blowing, 30, 0.14)
  :moths                   => :flurry(creatures.moth, :swarming, 20, 0.22)
  :hats                    => :flurry(objects.top_hat, :falling, 20, 0.22)
  :piano                   => :flurry(trimmings.note, :rising, 22, 0.2)
  :train                   => :flurry(trimmings.puff, :blowing, 14, 0.3)
  :tea                     => :flurry(trimmings.puff, :rising, 16, 0.22)
  :owl                     => :flurry(trimmings.feather, :falling, 24, 0.2)
  :lion                    => :flurry(creatures.lion, :marching, 7, 0.3)
  :eels                    => :flurry(trimmings.bolt, :rising, 20, 0.22)
  :hand                    => :flurry(trimmings.balloons, :rising, 10, 0.3)
  :door                    => :flurry(objects.door, :rising, 9, 0.26)
  :mail                    => :flurry(objects.envelope, :falling, 36, 0.16)
  :wool                    => :flurry(creatures.sheep, :marching, 10, 0.3)
  :planet                  => :flurry(nature.moon, :blowing, 9, 0.16)
  :dream                   => :flurry(objects.bed, :rising, 10, 0.32)
  :broom                   => :flurry(trimmings.puff, :marching, 18, 0.24)
  :pear                    => :flurry(nature.pear, :falling, 16, 0.2)
  :comet                   => :flurry(nature.comet, :falling, 12, 0.22)
  :kites                   => :flurry(objects.kite, :rising, 16, 0.3)
  :cat                     => :flurry(creatures.cat, :marching, 9, 0.26)
  :fish                    => :flurry(creatures.fish, :blowing, 22, 0.26)
  :ants                    => :flurry(creatures.ant, :marching, 16, 0.28)
  :tide or :twin or :fog   => :calm
}

pub fn draw_weather(pen: Pen, scene: Scene) {
  draw_fog(pen, lingering(scene.now, scene.traces, :fog), scene.seconds)
  tonight = scene.traces.first_where(trace => trace.night == scene.now.night) else return
  if fury(scene) <= 0.0 { return }
  aside(pen, () => {
    pen.global_alpha = fury(scene)
    match weather(tonight.word) {
      :calm => {}
      :rays => {
        source = poses.pose(scene, tonight)
        draw_rays(pen, source.x, source.y - 100.0 * source.size, scene.seconds)
      }
      :downpour => draw_streaks(pen, 260, -9.0, 36.0, scene.seconds)
      :wind => {
        draw_streaks(pen, 50, -110.0, 3.0, scene.seconds * 0.4)
        for index in 0..7 {
          draw_drifter(pen, scene, trimmings.umbrella, :blowing, index, 0.2)
        }
      }
      :whirlpool => draw_rings(pen, lot_x(tonight.night), scene.seconds)
      :meshes => draw_meshes(pen, arrival(scene.now, tonight), scene.seconds)
      :flurry(sprite, drift, count, size) => {
        for index in 0..count { draw_drifter(pen, scene, sprite, drift, index, size) }
      }
    }
  })
}

fn draw_drifter(pen: Pen, scene: Scene, sprite: Sprite, drift: Drift, index: Int, size: F64) {
  nearness = 0.65 + 0.7 * scatter(index, 31)
  lane = fraction(F64(index) * 0.618)
  along = fraction(scatter(index, 32) + scene.seconds * nearness * 0.07)
  sway = wave(scene.seconds * 0.25 * nearness + lane)
  (x, y) = match drift {
    :falling => (lane * frame_width + 24.0 * sway, blend(-10.0, frame_height + 80.0, along))
    :rising => (lane * frame_width + 24.0 * sway, blend(frame_height + 90.0, -10.0, along))
    :blowing => (blend(frame_width + 60.0, -60.0, along), 210.0 + 330.0 * lane + 20.0 * sway)
    :swarming => (lane * frame_width + 90.0 * wave(along * 3.0), 150.0 + 90.0 * sway)
    :marching => (blend(frame_width + 60.0, -60.0, along), min(water_level(scene), quay_y))
  }

  aside(pen, () => {
    pen.translate(x, y)
    pen.rotate(if drift == :marching { 0.08 * wave(along * 30.0) } else { 0.4 * sway })
    sprite.stand(pen, 0.0, 0.0, size * nearness, scene.seconds * 2.0 + lane)
  })
}

// Each streak flies the way that it points.
fn draw_streaks(pen: Pen, count: Int, across: F64, down: F64, seconds: F64) {
  pen.begin_path()
  for streak in 0..count {
    lengths = seconds * (14.0 + 10.0 * scatter(streak, 33))
    x = fraction(scatter(streak, 34) + lengths * across / frame_width) * frame_width
    y = fraction(scatter(streak, 35) + lengths * down / frame_height) * frame_height
    segment(pen, x - across / 2.0, y - down / 2.0, x + across / 2.0, y + down / 2.0)
  }

  stroke(pen, ice.css(0.6), 2.2)
}

fn draw_rays(pen: Pen, x: F64, y: F64, seconds: F64) {
  pen.begin_path()
  for ray in 0..14 {
    angle = (F64(ray) * 360.0 / 14.0).to_radians() + seconds * 0.03
    pen.move_to(x, y)
    pen.arc(x, y, 700, angle, angle + 0.2)
  }

  pen.clip()
  glow(pen, x, y, 700.0, cream, 0.3)
}

fn draw_rings(pen: Pen, x: F64, seconds: F64) {
  for ring in 0..6 {
    spread = fraction(F64(ring) / 6.0 - seconds * 0.12)
    pen.begin_path()
    pen.ellipse(x, 662, 60.0 + 380.0 * spread, 6.0 + 36.0 * spread, 0, -0.6, 3.74)
    stroke(pen, white.css(1.0 - spread), 5.0)
  }
}

fn draw_meshes(pen: Pen, lowered: F64, seconds: F64) {
  hem = lowered * quay_y
  pen.begin_path()
  for strand in -9..27 {
    x = F64(strand) * 70.0 + 10.0 * wave(seconds * 0.15)
    for slant in [-quay_y, quay_y] { segment(pen, x, hem, x + slant, hem - quay_y) }
  }

  stroke(pen, white.css(0.4), 3.0)
}

// Fog is the only weather that outstays its night.
fn draw_fog(pen: Pen, thickness: F64, seconds: F64) {
  if thickness <= 0.0 { return }
  for bank in 0..7 {
    aside(pen, () => {
      pen.translate(
        F64(bank) * 200.0 + 90.0 * wave(seconds * 0.03 + scatter(bank, 36)),
        470.0 + 120.0 * scatter(bank, 37),
      )
      pen.scale(1.0, 0.4)
      glow(pen, 0.0, 0.0, 400.0, white, 0.36 * thickness * thickness)
    })
  }
}
