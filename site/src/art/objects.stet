// Vehicles, furniture and household goods.
import ../picture/paint {
  black, blue, brown, cream, gold, gray, green, ice, red, silver, slate, white,
}
import ./sprite { Sprite, body, circle, dots, line, oval, patch, rosette }

pub const steamer = Sprite(
  [
    line(white, 2, "M-108 48L-68-34L76-24L106 54M-68-40V50M76-30V54"),
    body(red, "M-36 24L-30-22H-10L-14 24ZM8 24L14-22H34L30 24Z"),
    patch(black, "M-31-12L-30-24H-9L-10-12ZM13-12L14-24H35L34-12Z"),
    body(white, "M-74 60V36H-56V16H56V36H78V60Z"),
    body(gray(0.75), "M-114 46Q0 66 110 54Q108 84 90 100H-92Z"),
    line(red, 9, "M-92 90H92"),
    patch(black, dots(4, [
      (-42, 27), (-21, 27), (0, 27), (21, 27), (42, 27), (-60, 46), (-30, 47), (0, 48), (30, 48),
      (60, 48),
    ])),
  ],
  crown: (-20, -22),
)

pub const locomotive = Sprite(
  [
    body(
      white,
      rosette(-44, -62, 6, 13, 20) + rosette(0, -78, 7, 17, 25) + rosette(56, -84, 8, 20, 29),
    ).swinging(-66, -30, 5),
    body(slate, "M-74 12L-84-30H-48L-58 12Z"),
    body(gold, "M-28 12C-30-18 2-18 0 12Z" + circle(-94, 14, 10)),
    body(green, "M-82 8H40V60H-82Q-98 34-82 8"),
    body(red, "M28-32H104V-20H98V66H36V-20H28ZM-82 62H-66V96H-114Z"),
    patch(cream, "M50-12H86V18H50Z"),
    line(gold, 5, "M-46 11V57M12 11V57"),
    body(white, dots(17, [(-50, 83), (-14, 83)]) + dots(28, [(28, 72), (84, 72)])),
    line(black, 4, "M4 72H52M28 48V96").swinging(28, 72, 400, per_second: 0.1),
    line(black, 4, "M60 72H108M84 48V96").swinging(84, 72, 400, per_second: 0.1),
    line(black, 7, "M-50 83H-14L28 76H84"),
  ],
  crown: (66, -30),
)

pub const piano = Sprite(
  [
    body(silver, "M-78 44h14l-4 56h-7ZM-6 44h14l-4 56h-7ZM70 44h14l-4 56h-7Z"),
    line(silver, 5, "M44 6L28-52"),
    body(white, "M-62 2L-20-86Q14-80 30-58Q84-56 92-24L-40 2Z"),
    body(white, "M-98 18L-70 0H76Q102 4 98 22V50H-98Z"),
    line(black, 3, "M-96 20H22V44H-96"),
    line(
      black,
      6,
      "M-84 22v12M-73 22v12M-55 22v12M-44 22v12M-33 22v12M-15 22v12M-4 22v12M13 22v12",
    ),
  ],
  crown: (-8, -80),
)

pub const teapot = Sprite(
  [
    line(white, 5, "M-98-40q-14-16 0-30t0-30").swinging(-96, -30, 10),
    line(white, 12, "M56-4C120-26 116 64 58 66"),
    body(white, "M-56 70C-96 60-80 4-108-22H-88C-68-6-76 20-54 20ZM-36 86H36L42 100H-42Z"),
    body(white, oval(0, 32, 70, 60)),
    body(ice, "M-40-20Q0-62 40-20Z" + circle(0, -48, 10)),
    patch(blue, rosette(0, 36, 7, 13, 32)),
    line(blue, 6, "M-52-2Q0 8 52-2M-46 72Q0 84 46 72"),
  ],
  crown: (0, -46),
)

pub const candle = Sprite([
  body(gold, "M-66 82H66Q60 100 40 100H-40Q-60 100-66 82"),
  line(gold, 7, circle(70, 70, 15)),
  body(cream, "M-28-34Q0-26 28-40V82H-28Z"),
  body(
    white,
    "M-32-36Q0-28 32-42V12Q25 24 19 12V-12Q10-22 4-10V30Q-4 42-10 30V-10Q-18-18-21-4Q-28 8-32-4Z",
  ),
  body(gold, "M0-38C-32-52-6-78 2-108C8-80 30-52 0-38").swinging(0, -36, 9, per_second: 0.8),
  patch(white, oval(0, -56, 7, 14)).swinging(0, -36, 9, per_second: 0.8),
])

pub const crown = Sprite(
  [
    body(red, "M-64 50C-80-30 80-30 64 50Z"),
    body(
      gold,
      "M-70 76L-92-14L-44 34L0-44L44 34L92-14L70 76Z" + dots(11, [(-92, -22), (0, -52), (92, -22)]),
    ),
    body(white, "M-76 72H76Q86 86 76 100H-76Q-86 86-76 72"),
    patch(red, "M0 14L15 38L0 62L-15 38Z" + dots(8, [(-48, 54), (48, 54)])),
    line(black, 5, "M-56 82v8M-28 82v8M0 82v8M28 82v8M56 82v8"),
  ],
  crown: (0, -56),
)

pub const watering_can = Sprite(
  [
    line(ice, 4, "M-108 34l-6 20M-96 44l-2 22M-84 42l2 18M-112 70l-2 18M-92 78v18")
      .swinging(-96, 20, 4, per_second: 1.1),
    line(white, 9, "M-4-44C10-104 130-70 86 8"),
    body(silver, "M14 40L-84 18L-82 6L4 12Z"),
    body(gold, "M-78 2L-112 6L-86 36Z"),
    body(green.toward(white, 0.4), "M-22-36L56-64L98 42L18 72Z"),
    line(slate, 4, "M-12-14L64-42M10 48L88 20"),
  ],
  crown: (30, -68),
  foot: 70,
)

pub const top_hat = Sprite(
  [
    body(gray(0.75), "M-100 58Q-60 78 0 76T100 58Q104 100 0 100T-100 58"),
    body(gray(0.75), "M-56 76Q-50 10-66-54Q0-72 66-54Q50 10 56 76Q0 92-56 76"),
    patch(red, "M-54 42Q0 58 54 42L56 72Q0 88-56 72Z"),
    line(white, 8, "M-40-38Q-30 0-33 32"),
  ],
  crown: (0, -60),
)

pub const door = Sprite(
  [
    body(silver, "M-58-100H58V92H70V102H-70V92H-58Z"),
    patch(white, "M-46-88H46V92H-46Z"),
    body(red, "M-46-88L14-72V106L-46 92Z"),
    line(black, 3, "M-34-68L2-60V-4L-34-8ZM-34 22L2 26V86L-34 78Z"),
    patch(gold, circle(5, 12, 6)),
  ],
  crown: (0, -98),
)

pub const envelope = Sprite(
  [
    body(white, "M-96-26H96V100H-96Z"),
    line(slate, 4, "M-94-24L0 52L94-24M-94 98L-24 34M94 98L24 34"),
    patch(red, rosette(0, 48, 8, 15, 20)),
  ],
  crown: (0, -24),
)

pub const bed = Sprite(
  [
    body(brown, "M-104 70V-44Q-96-60-88-44V40H88V-10Q96-26 104-10V70H90V54H-90V70Z"),
    body(white, "M-88 16H88V42H-88Z" + oval(-62, 4, 26, 14)),
    body(cream, circle(-54, -14, 17)),
    body(red, "M-70-6Q-74-24-88-26Q-66-46-46-30Z"),
    body(ice, "M-42-6Q-10-40 22-10Q50-4 68-26Q86-24 86 46H-42Z").swinging(86, 46, 2),
    line(blue, 5, "M-16-14V42M14-8V42M44-4V42M-38 18H82").swinging(86, 46, 2),
  ],
  crown: (-10, -24),
  foot: 70,
)

pub const broom = Sprite(
  [
    body(cream, "M-5-108H5V24H-5Z").swinging(0, -70, 9),
    body(gold, "M-14 14H14Q44 40 54 100H-54Q-44 40-14 14").swinging(0, -70, 9),
    line(black, 3, "M-22 56L-34 98M-8 56L-12 98M8 56L12 98M22 56L34 98").swinging(0, -70, 9),
    line(red, 8, "M-31 44H31").swinging(0, -70, 9),
  ],
  crown: (0, -102),
)

pub const plug = Sprite(
  [
    line(
      white,
      5,
      oval(0, -14, 15, 15) + oval(4, -42, 8, 14) + oval(12, -66, 8, 14) + oval(24, -88, 9, 13),
    ),
    body(red, "M-84 24L-68 80Q0 116 68 80L84 24Z"),
    body(gray(0.85), oval(0, 22, 90, 27)),
    body(gold, oval(0, 14, 22, 13)),
  ],
  crown: (-36, 4),
)

pub const cherries = Sprite(
  [
    line(green, 7, "M-46 20Q-36-50 8-88Q44-44 48 20"),
    body(green, "M8-88Q52-110 84-70Q40-54 8-88"),
    body(red, dots(44, [(-48, 56), (48, 56)])),
    line(white, 8, "M-76 50q2-18 18-22M20 50q2-18 18-22"),
  ],
  crown: (8, -86),
)

pub const lighthouse = Sprite([
  patch(cream, "M0-62L-110-84V-44ZM0-62L110-84V-44Z").swinging(0, -62, 14, per_second: 0.15),
  body(white, "M-17-46H17L32 100H-32Z"),
  patch(red, "M-20-18H20L23 10H-23ZM-26 40H26L29 68H-29Z"),
  body(gold, "M-13-76H13V-50H-13Z"),
  body(red, "M-21-76L0-100L21-76ZM-26-50H26V-42H-26Z"),
])

pub const kite = Sprite(
  [
    line(white, 3, "M0 40Q-30 62 0 78T-10 112").swinging(0, 40, 20),
    patch(gold, "M-30 50L0 70V50L-30 70ZM-6 80L24 100V80L-6 100Z").swinging(0, 40, 20),
    body(white, "M0-104L60-48L0 42L-60-48Z"),
    patch(red, "M0-102V-48H58ZM0 40V-48H-58Z"),
  ],
  crown: (0, -94),
)

pub const net = Sprite([
  body(cream, "M38-26L46-32L104 94L94 100Z"),
  body(silver, "M-36-76C-110-40-112 50-76 56C-40 60 10 10 44-26Z").swinging(0, -52, 4),
  line(
    black,
    2,
    "M-22-56L-94 30M0-44L-78 52M20-34L-40 42M-62-58L14 2M-82-36L-10 24M-96-8L-36 42M-98 24L-60 54",
  ).swinging(0, -52, 4),
  body(
    white,
    "M-42-78C-10-124 86-60 48-22C20 2-58-40-42-78M-30-74C-40-46 18-12 40-30C66-58-6-108-30-74",
  ),
])
