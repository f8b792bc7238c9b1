// The near shore, where people come to watch and each marvel ends up as a statue.
import browser
import ../art/sprite { Finish }
import ./motion { frame_height, frame_width, scatter, wave }
import ./paint { Pen, black, color, disc }
import ./scene { Scene }
import ./staging { staging }

// There's room for every word of the wordiest sign.
const plinths = 31

pub const plinth_y = 696.0
pub const statue_size = 0.2

const marble = Finish { tint: color(0.84, 0.81, 0.73), amount: 0.75 }

// Striding twelve plinths at a time spreads the statues out, and reaches each plinth once.
pub fn plinth_x(index: Int) -> F64 {
  (F64((index * 12 + 15) % plinths) + 0.5) * frame_width / F64(plinths)
}

pub fn draw_promenade(pen: Pen, scene: Scene) {
  pen.fill_style = black.css()
  pen.fill_rect(0, frame_height - 10.0, frame_width, 10)
  for onlooker in 0..34 { draw_onlooker(pen, onlooker, scene.seconds) }
}

// The statues are too small to survive the halftone screen, so a retoucher paints them over it.
pub fn draw_statues(pen: Pen, scene: Scene) {
  for index, word in scene.statues {
    pen.fill_style = color(0.52, 0.5, 0.46).css()
    pen.fill_rect(plinth_x(index) - 12.0, plinth_y, 24, 16)
    staging(word).relic.stand(pen, plinth_x(index), plinth_y, statue_size, 0.0, finish: marble)
  }
}

fn draw_onlooker(pen: Pen, onlooker: Int, seconds: F64) {
  x = scatter(onlooker, 11) * frame_width + 9.0 * wave(seconds * 0.03 + scatter(onlooker, 12))
  head_y = frame_height - 30.0 - 14.0 * scatter(onlooker, 13)
  disc(pen, x, head_y, 5.5)
  pen.begin_path()
  pen.round_rect(x - 9.0, head_y + 6.0, 18, 40, 7)
  if onlooker % 3 > 0 { pen.rect(x - 9.0, head_y - 4.0, 18, 3) }
  pen.fill()
}
