// Grows the scenery's silhouettes from seeds, as SVG paths in a scene of 1600 by 900.
import math { pi }
import random { Rng }

const scene_width = 1600.0

fn point(x: F64, y: F64) -> Text { "{x.to_fixed(0)},{y.to_fixed(0)}" }

fn between(edit rng: Rng, low: F64, high: F64) -> F64 { low + (high - low) * rng.float() }

fn oval(x: F64, y: F64, across: F64, up: F64) -> Text {
  "M{point(x - across, y)} A{point(across, up)} 0 0 1 {point(x + across, y)} A{point(across, up)} 0 0 1 {point(x - across, y)}Z"
}

// A rolling canopy whose top is near `y`, with a few tall trees standing out of it.
pub fn canopy(seed: Int, y: F64, crown: F64) -> Text {
  var rng = random.new(seed), x = 0.0
  var path = "M0,{y + crown} H1600 V900 H0Z"
  var next_tree = between(edit rng, 3.0, 12.0) * crown
  while x < scene_width + crown {
    top = y + crown * (0.35 * (x / 170.0 + F64(seed)).sin() + between(edit rng, -0.6, 0.4))
    path.add(oval(x, top + crown * 1.2, crown * 1.1, crown * 1.7) + leaves(edit rng, x, top, crown))
    if x > next_tree {
      path.add(tall_tree(edit rng, x, y + crown, crown * between(edit rng, 3.6, 5.4)))
      next_tree = x + between(edit rng, 9.0, 17.0) * crown
    }

    x += crown * between(edit rng, 0.9, 1.5)
  }

  path
}

// A flat clump of leaves.
fn leaves(edit rng: Rng, x: F64, y: F64, size: F64) -> Text {
  var path = oval(x, y, size * 0.9, size * 0.3)
  for i in 0..7 {
    angle = pi * F64(i) / 6.0
    tuft = size * between(edit rng, 0.22, 0.36)
    path.add(oval(x + 0.8 * size * angle.cos(), y - 0.36 * size * angle.sin(), tuft, tuft * 0.65))
  }

  path
}

// A bare trunk that spreads like an umbrella, as a kapok's does.
fn tall_tree(edit rng: Rng, x: F64, ground: F64, height: F64) -> Text {
  girth = height * 0.022
  fork = ground - height * 0.75
  var path = ""
  for lean in [-0.36, -0.14, 0.12, 0.34] {
    tip_x = x + height * lean
    tip_y = ground - height * (between(edit rng, 0.98, 1.1) - 0.4 * lean.abs())
    path.add("M{point(x - girth, ground)} Q{point(x - girth, fork)} {point(tip_x, tip_y)}")
    path.add(" Q{point(x + girth, fork)} {point(x + girth, ground)}Z")
    path.add(leaves(edit rng, tip_x, tip_y, height * between(edit rng, 0.16, 0.22)))
  }

  path
}

// Ferns along the bottom of the scene.
pub fn undergrowth(seed: Int) -> Text {
  var rng = random.new(seed), path = ""
  for x in [40.0, 380.0, 800.0, 1180.0, 1540.0] {
    for lean in [-0.9, -0.4, 0.3, 0.8] {
      path.add(
        frond(x, 850.0, lean + between(edit rng, -0.15, 0.15), between(edit rng, 170.0, 270.0))
      )
    }
  }

  path
}

// Pairs of leaflets along a stem, which droops more and more toward the side that it leans to.
fn frond(root_x: F64, root_y: F64, lean: F64, length: F64) -> Text {
  pairs = 16
  var path = "", x = root_x, y = root_y
  for pair in 0..pairs {
    along = F64(pair) / F64(pairs)
    heading = lean * (0.4 + 1.6 * along)
    (dx, dy) = (heading.sin() * length / F64(pairs), -heading.cos() * length / F64(pairs))
    reach = length * 0.2 * (1.05 - along)
    for side in [-1.1, 1.1] {
      tip = point(x + reach * (heading + side).sin(), y - reach * (heading + side).cos())
      path.add("M{point(x - dx / 4.0, y - dy / 4.0)} L{tip} {point(x + dx, y + dy)}Z")
    }

    x += dx
    y += dy
  }

  path
}

// Dots in the upper sky, for a round pen.
pub fn stars(seed: Int, count: Int) -> Text {
  var rng = random.new(seed), path = ""
  for _ in 0..count {
    path.add("M{point(between(edit rng, 0.0, scene_width), 450.0 * rng.float().powi(2))} h0")
  }

  path
}
