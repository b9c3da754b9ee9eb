// Points, and the SVG paths that the drawings are built from. As in SVG, y points down.

pub data Point { x: F64 = 0.0, y: F64 = 0.0 }
pub Point is vector

pub fn point(x: F64, y: F64) -> Point { Point { x, y } }

// A step of some length, at an angle that's counterclockwise from the right.
pub fn toward(degrees: F64, length: F64) -> Point {
  point(degrees.to_radians().cos(), -degrees.to_radians().sin()) * length
}

pub fn Point.length(self) -> F64 { @x.hypot(@y) }
pub fn Point.plus(self, x: F64, y: F64) -> Point { self + point(x, y) }
pub fn Point.between(self, other: Point, share: F64) -> Point { self + (other - self) * share }
pub fn Point.text(self) -> Text { "{@x.to_fixed(1)} {@y.to_fixed(1)}" }

// The same direction at another length. A point at the origin has no direction, and stays there.
pub fn Point.with_length(self, length: F64) -> Point {
  if @length() == 0.0 { self } else { self * (length / @length()) }
}

pub fn mix(from: F64, to: F64, share: F64) -> F64 { from + (to - from) * share }

pub data Frame { left: F64, top: F64, width: F64, height: F64 }

pub fn Frame.view_box(self) -> Text {
  "{point(@left, @top).text()} {point(@width, @height).text()}"
}

pub data Joint { at: Point, radius: F64 }

pub fn joint(at: Point, radius: F64) -> Joint { Joint { at, radius } }

// Flesh over a chain of joints, such as a leg or a tail. Every closed shape here winds clockwise,
// so that overlapping ones can share a path without leaving holes in it.
pub fn limb(joints: [Joint]) -> Text {
  var path = joints.map(circle).join("")
  for i in 1..joints.size { path.add(bone(joints[i - 1], joints[i])) }
  path
}

fn circle(around: Joint) -> Text {
  radius = around.radius.to_fixed(1)
  (left, right) = (around.at.plus(-around.radius, 0.0), around.at.plus(around.radius, 0.0))
  "M{left.text()}A{radius} {radius} 0 0 1 {right.text()}A{radius} {radius} 0 0 1 {left.text()}Z"
}

// The four-sided shape whose long sides just touch both joints.
fn bone(from: Joint, to: Joint) -> Text {
  span = to.at - from.at
  if span.length() <= (from.radius - to.radius).abs() { return "" }
  heading = (-span.y).atan2(span.x).to_degrees()
  flare = ((from.radius - to.radius) / span.length()).acos().to_degrees()
  corners = [
    from.at + toward(heading + flare, from.radius),
    to.at + toward(heading + flare, to.radius),
    to.at + toward(heading - flare, to.radius),
    from.at + toward(heading - flare, from.radius),
  ]

  "M{corners.map(corner => corner.text()).join("L")}Z"
}

// A smooth, closed shape through some points, which go clockwise.
pub fn blob(points: [Point]) -> Text {
  var path = "M{points[0].text()}"
  count = points.size
  for i, from in points {
    (before, to, after) =
      (points[(i + count - 1) % count], points[(i + 1) % count], points[(i + 2) % count])
    reach = (to - from).length() * 0.36
    path.add("C{(from + (to - before).with_length(reach)).text()} ")
    path.add("{(to - (after - from).with_length(reach)).text()} {to.text()}")
  }

  path + "Z"
}

// A line that bends toward a point on its way.
pub fn curve(from: Point, bend: Point, to: Point) -> Text {
  "M{from.text()}Q{bend.text()} {to.text()}"
}

pub fn line(from: Point, to: Point) -> Text { "M{from.text()}L{to.text()}" }
