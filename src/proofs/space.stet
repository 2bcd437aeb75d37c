// Facts of geometry, in whole numbers.
part of space

spec data Vector { x: Int, y: Int, z: Int }

spec fn between(a: Point, b: Point) -> Vector {
  Vector { x: b.x - a.x, y: b.y - a.y, z: b.z - a.z }
}

spec fn dot(u: Vector, v: Vector) -> Int { u.x * v.x + u.y * v.y + u.z * v.z }

proof fn square_grows(a: Int, b: Int) {
  claim if 0 <= a <= b or b <= a <= 0 { square(a) <= square(b) }
}

proof fn cauchy_schwarz(u: Vector, v: Vector, u_length: Int, v_length: Int) {
  require 0 <= u_length, dot(u, u) <= square(u_length)
  require 0 <= v_length, dot(v, v) <= square(v_length)
  claim dot(u, v) <= u_length * v_length

  // This is Lagrange's identity.
  prove dot(u, u) * dot(v, v) - square(dot(u, v))
    == square(u.x * v.y - u.y * v.x) + square(u.x * v.z - u.z * v.x) + square(u.y * v.z - u.z * v.y)
  prove square(dot(u, v)) <= dot(u, u) * dot(v, v)
  prove dot(u, u) * dot(v, v) <= square(u_length * v_length)
}

pub proof fn triangle_inequality(a: Point, b: Point, c: Point, first: Int, second: Int) {
  require is_within(a, b, first), is_within(b, c, second)
  claim is_within(a, c, first + second)

  cauchy_schwarz(between(a, b), between(b, c), first, second)
}

// How much of one point's lead over another a walk can wipe out.
pub proof fn lead_after_walk(
  from: Point,
  to: Point,
  near: Point,
  far: Point,
  walk: Int,
  apart: Int,
) {
  require is_within(from, to, walk), is_within(near, far, apart)
  claim separation(to, far) - separation(to, near)
    >= separation(from, far) - separation(from, near) - 2 * walk * apart

  cauchy_schwarz(between(from, to), between(near, far), walk, apart)
}
