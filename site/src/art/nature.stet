// Heavenly bodies, weather and plants.
import ../picture/paint {
  black, brown, cream, gold, gray, green, ice, pink, red, silver, slate, white,
}
import ./sprite { Sprite, body, circle, dots, line, oval, patch, rosette }

pub const cloud = Sprite(
  [
    line(ice, 4, "M-62 52l-5 18M-34 66l-5 18M-6 52l-5 18M22 68l-5 18M50 52l-5 18M76 62l-5 18"),
    body(
      gray(0.8),
      "M-72 40C-112 38-108-14-74-14C-80-50-40-62-24-44C-10-84 56-78 54-30C80-42 98-22 90-4C116 6 106 42 76 40Z",
    ),
    line(slate, 3, "M-74-14q20-2 26 14M-24-44q12 10 8 26M54-30q-16 6-16 22"),
  ],
  crown: (14, -64),
  foot: 42,
)

pub const moon = Sprite(
  [
    body(cream, circle(0, 0, 100)),
    patch(gray(0.7), "M-58-52q24-26 44-10t-6 30t-30 22t-8-42M14-50q30-14 40 10t14 40t-28 4t-26-54"),
    patch(
      gray(0.6),
      circle(-42, 36, 17) + circle(22, 56, 13) + dots(7, [(-4, 10), (-76, 4), (62, 40), (-14, 76)]),
    ),
    line(white, 3, "M-58 46a19 19 0 0 0 34-6M10 65a15 15 0 0 0 27-8"),
  ],
  crown: (0, -94),
)

pub const sun = Sprite([
  body(gold, rosette(0, 0, 18, 68, 104)).swinging(0, 0, 12, per_second: 0.1),
  body(cream, circle(0, 0, 62)),
  line(black, 4, "M-36-14q12-12 24 0M12-14q12-12 24 0M0-6l-6 20h10M-24 30q24 18 48 0"),
])

pub const planet = Sprite(
  [
    body(silver, "M-122 30C-140-4 100-66 122-30L100-24C80-44-104 4-100 24Z"),
    body(gold.toward(white, 0.4), circle(0, 0, 68)),
    line(brown, 8, "M-52-32Q-6-32 30-54M-62-6Q6-8 52-36M-38 50Q20 48 58 22"),
    body(white, "M-122 30C-100 62 138 4 122-30L100-24C102-4-84 42-100 24Z"),
  ],
  crown: (0, -64),
  foot: 68,
)

pub const comet = Sprite(
  [
    body(gold, "M-74 10L50-100L26-54L112-92L62-36L122-42L54 10L96 12L-22 80Z")
      .swinging(-44, 44, 3, per_second: 1.2),
    patch(cream, "M-66 16L24-56L12-30L70-54L30-6L58-6L-24 70Z"),
    body(white, circle(-46, 46, 44)),
    patch(silver, dots(8, [(-62, 36), (-32, 60), (-34, 28)])),
  ],
  crown: (-50, 6),
  foot: 90,
)

pub const pinwheel = Sprite(
  [
    body(cream, "M-5-26H5V100H-5Z"),
    body(red, "M0-26V-106L42-64ZM0-26V54L-42 12Z").swinging(0, -26, 900, per_second: 0.04),
    body(white, "M0-26H80L38 16ZM0-26H-80L-38-68Z").swinging(0, -26, 900, per_second: 0.04),
    body(gold, circle(0, -26, 10)),
  ],
  crown: (0, -80),
)

pub const snowman = Sprite([
  line(black, 6, "M-36-14L-86-44l-14 2M-78-40l-2-18M36-14L84-34l8-14M76-31l18 8"),
  body(white, oval(0, 54, 60, 46)),
  body(white, oval(0, -8, 43, 36)),
  body(white, circle(0, -64, 30)),
  patch(black, dots(5, [(-11, -72), (11, -72), (0, -14), (0, 6), (0, 40)])),
  patch(red, "M0-65L40-56L0-54Z"),
  line(red, 10, "M-26-38Q0-28 26-38L34-8"),
])

pub const oak = Sprite(
  [
    body(brown, "M-34 100Q-12 80-14 30L-44-8L-30-14L0 14L28-16L42-6L14 32Q12 80 36 100Z"),
    body(green, rosette(-48, -18, 9, 38, 48)).swinging(0, 60, 2),
    body(green, rosette(48, -20, 9, 38, 48)).swinging(0, 60, 2),
    body(green.toward(white, 0.25), rosette(0, -50, 11, 44, 54)).swinging(0, 60, 3),
    line(black, 3, "M-24-56q8 10 16 0M8-38q8 10 16 0M-70-12q8 10 16 0M54-10q8 10 16 0M-2 50v30"),
  ],
  crown: (0, -98),
)

pub const flower = Sprite(
  [
    body(
      green,
      "M-6 100Q-14 50-5 0H6Q-2 50 7 100ZM-4 84Q-60 84-68 40Q-16 40-4 84M2 76Q14 34 66 36Q56 78 2 76",
    ),
    body(pink, rosette(0, -36, 9, 26, 70)).swinging(0, 40, 4),
    body(white, rosette(0, -36, 7, 18, 42)).swinging(0, 40, 4),
    body(gold, circle(0, -36, 17)).swinging(0, 40, 4),
  ],
  crown: (0, -96),
)

pub const pear = Sprite(
  [
    line(black, 7, "M0-70Q0-90 12-102"),
    body(green, "M6-86Q30-112 60-92Q34-70 6-86"),
    body(
      gold.toward(green, 0.3).toward(white, 0.25),
      "M0-76C34-76 28-32 48-6C92 48 56 104 0 98C-56 104-92 48-48-6C-28-32-34-76 0-76",
    ),
    line(white, 7, "M-40 16Q-54 36-46 56"),
    patch(brown, dots(3, [(24, 30), (40, 54), (14, 66), (10, -20)])),
  ],
  crown: (-4, -70),
)
