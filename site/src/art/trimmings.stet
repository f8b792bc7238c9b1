// The small things that one marvel leaves on another, or on the roofs.
import ../picture/paint { black, blue, brown, cream, gold, green, ice, pink, red, white }
import ./sprite { Layer, Sprite, body, circle, dots, line, oval, patch, rosette }

pub const umbrella = Sprite([
  line(white, 8, "M0-24V100"),
  body(red, "M-150 70C-130-40 130-40 150 70Q112 44 75 70Q38 44 0 70Q-38 44-75 70Q-112 44-150 70"),
  patch(white, "M0-12Q-62 6-75 70Q-38 44 0 70ZM0-12Q62 6 75 70Q112 44 150 70C140 15 70-12 0-12"),
])

pub const nightcap = Sprite([
  body(blue, "M-70 96Q-50-40 40-20Q100 0 110 60Q76 30 56 36L70 96Z"),
  body(white, "M-78 84H78V116H-78Z" + circle(112, 66, 20)),
])

pub const icicles = Sprite([
  patch(
    white,
    "M-124 130Q-90 66 0 70T124 130L112 200L92 138L70 226L50 134L24 190L2 132L-26 236L-50 134L-72 186L-90 138L-112 214Z",
  ),
])

pub const balloons = Sprite([
  line(white, 4, "M-58 40L0 104L56 44M0 104V10"),
  body(red, oval(-60, 0, 40, 48)),
  body(gold, oval(58, 4, 40, 48)),
  body(white, oval(0, -26, 42, 50)),
])

pub const snore =
  Sprite([line(white, 6, "M58-52h16l-16 18h16M84-92h26l-26 28h26").swinging(40, -20, 8)])

pub const note = Sprite([
  body(
    white,
    "M-34 60V-70L74-96V40H58V-56L-18-38V60Z" + oval(-52, 66, 34, 26) + oval(40, 44, 34, 26),
  ),
])

const quavers = "M-118 92V-14L-40-34V76H-56V2L-102 14V92ZM104 84V-30Q160-4 150 40Q142 12 120 6V84Z"
  + [(-132, 94), (-70, 78), (90, 86)].map(((x, y)) => oval(x, y, 30, 23)).join("")

pub const tune = Sprite([
  line(black, 10, quavers).swinging(0, 100, 10, per_second: 0.6),
  patch(white, quavers).swinging(0, 100, 10, per_second: 0.6),
])

pub const puff = Sprite([body(white, rosette(0, 20, 8, 60, 82))])

pub const blossom =
  Sprite([patch(pink, rosette(0, 10, 5, 30, 92)), patch(white, circle(0, 10, 24))])

pub const snowflake = Sprite([patch(white, circle(0, 0, 80))])

pub const snowdrift = Sprite([
  patch(
    white,
    "M-132 110Q-120 20 0 14T132 110L118 190L96 126L66 220L40 126L6 176L-24 126L-56 236L-82 126L-118 180Z",
  ),
])

const blade = "M-90 60Q-60-70 100-70Q60 80-90 60"
pub const leaf = Sprite([body(green, blade)])
pub const feather = Sprite([patch(white, blade), line(black, 8, "M-110 80L60-40")])
pub const coin = Sprite([body(gold, oval(0, 20, 62, 80))])
pub const bolt = Sprite([patch(cream, "M30-100L-50 14H-6L-30 100L54-22H8Z")])

pub const halo = Sprite([
  line(gold, 7, circle(0, 0, 122)),
  line(white, 8, circle(0, 0, 115)),
  line(ice, 4, circle(0, 0, 108)),
])

pub const far_ring =
  Sprite([body(cream, "M-146 34C-164-4 122-74 146-34L122-28C100-50-126 6-122 28Z")])

pub const near_ring =
  Sprite([body(gold, "M-146 34C-122 70 164 4 146-34L122-28C124-4-104 48-122 28Z")])

pub const sparks = Sprite([
  line(
    gold,
    7,
    "M-70-60l-26-6l10-16l-32-12M70-60l26-6l-10-16l32-12M-90 10l-20 14l-4-20l-24 14M90 10l20 14l4-20l24 14",
  ).swinging(0, 0, 7, per_second: 1.6),
  line(white, 6, "M-60 30l30-36l14 30l28-40l14 32l32-34").swinging(0, 0, -9, per_second: 1.3),
])

pub const kelp = Sprite([
  line(
    green.toward(black, 0.5),
    6,
    "M-66-50q-14 22 0 44t0 44t0 30M-30-70q14 22 0 44t0 40M18-72q-14 22 0 44t0 44t0 44M62-52q14 22 0 44t0 36",
  ).swinging(0, -70, 3),
  body(red, rosette(-26, 48, 5, 7, 24)),
])

pub const ivy = Sprite([
  line(black, 4, "M-20 100C-110 50 90 40 50 0S-70-20-30-70"),
  body(
    green,
    [
      (-42, 80), (-30, 52), (4, 46), (40, 32), (54, 2), (16, -16), (-20, -24), (-42, -46),
      (-26, -72), (44, 78),
    ]
      .map(((x, y)) => rosette(x, y, 3, 8, 20))
      .join(""),
  ),
])

pub const posies = Sprite([
  body(
    pink,
    [(-52, 44), (-36, -34), (14, 8), (50, -30), (44, 62)]
      .map(((x, y)) => rosette(x, y, 5, 9, 25))
      .join(""),
  ),
  patch(white, dots(7, [(-52, 44), (-36, -34), (14, 8), (50, -30), (44, 62)])),
])

pub const lodgings = Sprite([
  body(gold, "M-40-20h30v32h-30ZM10-20h30v32h-30Z"),
  line(black, 4, "M-25-20v32M-40-4h30M25-20v32M10-4h30"),
  body(red, "M-15 76V42Q0 20 15 42V76Z"),
  line(white, 3, "M-12 78v40M12 78v40M-12 88h24M-12 100h24M-12 112h24"),
])

pub const bow = Sprite([
  body(white, "M10 14L44 26L72 58L50 76L22 44Z"),
  body(red, "M0 10C-70-50-70 50 0 10C70-50 70 50 0 10"),
])

pub const teacup = Sprite([
  line(white, 9, "M92 54C140 40 130 92 74 90"),
  body(white, oval(0, 104, 110, 9)),
  body(white, "M-102 40Q0 56 102 40Q92 104 0 104T-102 40"),
  line(blue, 7, "M-92 58Q0 74 92 58"),
])

pub const nest = Sprite([
  body(white, oval(-66, 54, 13, 18) + oval(72, 54, 13, 18)),
  body(brown, "M-106 56Q0 80 106 56Q94 112 0 112T-106 56"),
  line(
    cream,
    3,
    "M-118 52L-20 96M-90 88L10 72M-30 78L80 96M20 100L120 54M-60 100L40 84M50 70L104 80",
  ),
])

pub const puddle = Sprite([
  patch(
    cream,
    "M-124 96Q0 66 124 96Q124 108 96 108V140Q86 156 76 140V112H30V166Q18 184 6 166V112H-50V132Q-60 148-70 132V110Q-124 110-124 96",
  ),
])

pub const stripes: List<Layer> = [
  line(red, 17, "M-130-14H130M-130 20H130M-130 54H130M-130 88H130"),
  line(white, 17, "M-130 3H130M-130 37H130M-130 71H130"),
]

// A kite has too little body to show a sweater, so each comes with a scarf.
pub const scarf = Sprite([
  line(red, 22, "M-44-18Q0 0 44-18L62 50"),
  line(white, 9, "M-22-20v18M12-19v18M42 12l18-5M48 36l18-5"),
])

pub const smudges: List<Layer> = [
  (-44, -30), (30, -56), (44, 20), (-16, 62), (-4, -4), (84, 70), (-82, 50),
].map(((x, y)) => patch(black, rosette(x, y, 7, 12, 22)))

pub const ribbon: List<Layer> = [line(red, 13, "M0-120V120M-130 10H130")]

pub const claw_marks: List<Layer> = [
  patch(
    black,
    "M10-70Q-10-2-66 44Q-40-18 10-70M40-56Q20 18-40 70Q-12 2 40-56M68-36Q48 34-8 86Q16 18 68-36",
  ),
]

pub const mesh: List<Layer> = [
  line(
    black,
    4,
    List.filled_by(19, strand => "M{strand * 26 - 354}-120l240 240m0-240l-240 240").join(""),
  ),
]
