// The animals, and the parts of people.
import ../picture/paint {
  black, blue, brown, cream, gold, gray, green, ice, pink, red, silver, slate, white,
}
import ./sprite { Sprite, body, circle, dots, line, oval, patch, rosette }

const skin = cream.toward(pink, 0.3)

pub const giant = Sprite(
  [
    body(silver, "M-19 30V92L-32 96V100H-4L0 44L4 100H32V96L19 92V30Z"),
    body(brown, "M-56 22H-16V52H-56Z").swinging(-30, -50, 3),
    body(
      gray(0.78),
      "M-10-64L-30-56Q-42-20-41 20H-30L-25-30L-28 46H28L25-26L46-14L56-50L46-54L40-34L30-56L10-64Z",
    ),
    patch(white, "M-10-63H10L0-30Z"),
    line(red, 5, "M0-58V-38"),
    line(black, 2, "M-13-61L0-26L13-61M0-26V44M-26 2H26"),
    body(skin, oval(0, -80, 15, 18) + circle(52, -59, 7)),
    patch(
      black,
      "M-16-84C-18-104 18-104 16-84Q4-95-16-84M-8-71Q0-79 8-71Z" + dots(2, [(-6, -82), (6, -82)]),
    ),
  ],
  crown: (0, -92),
)

pub const hand = Sprite(
  [
    body(
      skin,
      "M-30-52C-40-20-72-6-74 22C-70 36-56 28-40 6V88C-40 104-20 104-20 88V36V54C-20 68 0 68 0 54V34V48C0 62 20 62 20 48V30V38C20 52 39 50 40 36C44 0 38-26 30-52Z",
    ).swinging(0, -60, 5),
    body(white, "M-38-72H38V-46H-38Z"),
    body(slate, "M-44-104H44V-68H-44Z"),
    patch(gold, circle(22, -57, 6)),
  ],
  crown: (0, -102),
)

pub const moth = Sprite(
  [
    body(silver, "M0 0C-90-4-84 76-44 70Q-12 60 0 0").swinging(0, 0, 8, per_second: 0.9),
    body(silver, "M0 0C90-4 84 76 44 70Q12 60 0 0").swinging(0, 0, -8, per_second: 0.9),
    body(cream, "M0-20Q-60-74-110-56Q-104 30 0 8").swinging(0, 0, 8, per_second: 0.9),
    body(cream, "M0-20Q60-74 110-56Q104 30 0 8").swinging(0, 0, -8, per_second: 0.9),
    line(black, 7, circle(-64, -26, 12)).swinging(0, 0, 8, per_second: 0.9),
    line(black, 7, circle(64, -26, 12)).swinging(0, 0, -8, per_second: 0.9),
    line(white, 4, "M-4-44Q-10-74-32-80M4-44Q10-74 32-80"),
    body(brown, oval(0, 12, 13, 46) + circle(0, -36, 13)),
  ],
  crown: (0, -44),
  foot: 68,
)

pub const owl = Sprite(
  [
    body(
      brown,
      "M-52-98L-24-80Q0-86 24-80L52-98Q62-60 54-30C80 30 56 92 0 94C-56 92-80 30-54-30Q-62-60-52-98",
    ),
    body(cream, oval(0, 38, 38, 52)),
    patch(white, dots(27, [(-24, -46), (24, -46)])),
    patch(gold, dots(17, [(-24, -46), (24, -46)])),
    patch(black, dots(10, [(-24, -46), (24, -46)])).swinging(0, 200, 1.4, per_second: 0.15),
    patch(black, "M-8-30H8L0-8Z"),
    line(black, 3, "M-22 16l7 8l7-8M8 16l7 8l7-8M-7 38l7 8l7-8M-22 58l7 8l7-8M8 58l7 8l7-8"),
    line(gold, 7, "M-28 98l6-10l6 10M16 98l6-10l6 10"),
  ],
  crown: (0, -80),
)

pub const lion = Sprite(
  [
    line(gold, 8, "M88 76Q122 60 106 14").swinging(88, 76, 12),
    body(brown, oval(105, 6, 9, 15)).swinging(88, 76, 12),
    body(gold, "M-60 20Q10 4 56 20C104 24 104 90 90 100H-104Q-110 76-70 76Z"),
    body(brown, rosette(-36, -16, 13, 52, 68)),
    body(gold, dots(11, [(-64, -48), (-8, -48)]) + oval(-36, -14, 35, 41)),
    patch(cream, oval(-36, 8, 21, 16)),
    patch(black, "M-47-8H-25L-36 5Z" + dots(5, [(-51, -24), (-21, -24)])),
    line(
      black,
      3,
      "M-52 12q12 8 16-7q4 15 16 7M70 46C30 40 26 76 46 82Q14 80 14 98M-20 80Q-58 76-56 98",
    ),
  ],
  crown: (-36, -74),
)

pub const cat = Sprite(
  [
    body(silver, "M40 96C110 100 104 30 84 4C72-8 62 4 70 14C88 44 88 82 40 78Z")
      .swinging(40, 88, 9),
    body(gray(0.85), "M-34-24C-56 20-46 60-52 100H48C76 50 40 4 18-24Z"),
    body(gray(0.85), "M-52-102L-24-80Q-8-84 8-80L36-102L38-56C40-6-56-6-54-56Z"),
    patch(gold, oval(-27, -54, 11, 9) + oval(11, -54, 11, 9)),
    patch(black, oval(-27, -54, 4, 9) + oval(11, -54, 4, 9) + "M-14-40H-2L-8-32Z"),
    line(black, 3, "M-28-36l-42-4M-28-31l-38 10M12-36l42-4M12-31l38 10M-22 46V98M4 46V98"),
    line(slate, 7, "M34 14l-16 6M48 38l-20 6M54 64l-20 2"),
  ],
  crown: (-8, -78),
)

pub const sheep = Sprite(
  [
    body(slate, "M-36 50h13V100h-13ZM-12 50h13V100h-13ZM34 50h13V100h-13ZM56 50h13V100h-13Z"),
    body(white, rosette(42, 14, 11, 48, 58)),
    body(white, rosette(-10, 10, 12, 52, 63)),
    body(slate, oval(-68, -34, 42, 9) + oval(-68, -16, 23, 33)).swinging(-50, -20, 5),
    patch(white, dots(5, [(-78, -22), (-58, -22)])).swinging(-50, -20, 5),
    body(white, rosette(-68, -52, 7, 14, 21)).swinging(-50, -20, 5),
  ],
  crown: (-66, -64),
)

pub const ant = Sprite(
  [
    line(silver, 6, "M-20 30L-56 50L-72 100M-10 34L-18 64L-26 100M4 32L44 62L62 100"),
    line(silver, 5, "M-14 30L-40 62L-46 100M0 30L14 64L12 100M8 28L72 56L96 100"),
    line(white, 4, "M-70-26L-76-64L-104-70M-58-26L-48-66L-70-86")
      .swinging(-64, -20, 9, per_second: 0.7),
    body(red, oval(62, 12, 46, 34)),
    body(red, oval(-10, 18, 32, 21)),
    body(red, oval(-64, -4, 30, 26)),
    patch(white, circle(-72, -10, 10)),
    patch(black, circle(-74, -10, 5)),
  ],
  crown: (-62, -26),
)

pub const eel = Sprite(
  [
    body(green, "M14 100C10-6 100-6 98 100H74C76 28 36 28 38 100Z").swinging(56, 100, 3),
    body(
      green.toward(white, 0.3),
      "M-44 100C-70 40-14-4-30-42Q-44-56-88-40L-64-62L-100-66C-70-106-8-100 2-50C10 0-36 50-12 100Z",
    ).swinging(-28, 100, 4),
    patch(black, circle(-56, -78, 6)).swinging(-28, 100, 4),
    line(gold, 6, "M-16-62Q-4-34-22 8T-32 84").swinging(-28, 100, 4),
  ],
  crown: (-42, -88),
)

pub const whale = Sprite(
  [
    line(white, 6, "M-50-6V-50Q-56-80-80-62M-50-50Q-44-84-18-66M-50-50V-88").swinging(-50, 0, 5),
    body(
      blue,
      "M-108 56C-112-24 0-14 36 34Q68 54 74 0Q48-10 48-40Q74-36 82-18Q92-38 118-38Q116-8 94 2C98 70 40 100-30 100Q-104 100-108 56",
    ),
    patch(white, "M-105 66Q-50 82-8 60Q10 90-30 98Q-94 98-105 66"),
    patch(black, circle(-36, 42, 6)),
    body(blue, "M-2 66Q30 70 32 98Q2 94-2 66").swinging(0, 66, 10),
  ],
  crown: (-44, 2),
  foot: 90,
)

pub const fish = Sprite(
  [
    body(gold, "M52 0L108-46Q92 0 108 46Z").swinging(52, 0, 12, per_second: 0.7),
    body(gold, "M-36-40Q0-86 36-28ZM-14 40Q16 74 28 30Z"),
    body(ice, "M-104 2C-60-66 30-56 68 0C30 56-60 62-98 16L-84 8Z"),
    line(slate, 3, "M-46-32Q-26 0-46 34M-14-26q14 12 0 24q14 12 0 26M14-20q12 10 0 20q12 10 0 20"),
    patch(black, circle(-66, -10, 8)),
  ],
  crown: (-44, -38),
  foot: 52,
)
