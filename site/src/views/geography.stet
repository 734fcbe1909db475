// Where things are on the map of Port Alder, in the drawing's own units.
import ../rules/course { Station, course_meters }

pub const width = 1000.0
pub const height = 520.0

pub data Point { x: F64, y: F64 }

pub fn point(x: F64, y: F64) -> Point { Point { x, y } }

pub fn Point.toward(self, other: Point, share: F64) -> Point {
  point(@x + (other.x - @x) * share, @y + (other.y - @y) * share)
}

pub fn Point.distance_to(self, other: Point) -> F64 { (other.x - @x).hypot(other.y - @y) }

pub fn Point.pair(self) -> Text { "{@x.round_to(1)} {@y.round_to(1)}" }

pub fn Point.translation(self) -> Text { "translate({@pair()})" }

// The `d` of an SVG path through these points.
pub fn outline(points: [Point]) -> Text { "M" + points.map(point => point.pair()).join("L") }

const corners: List<(F64, F64)> = [
  (330.0, 440.0), (110.0, 440.0), (70.0, 400.0), (70.0, 250.0), (120.0, 200.0), (120.0, 110.0),
  (165.0, 65.0), (330.0, 65.0), (375.0, 110.0), (375.0, 130.0), (405.0, 160.0), (640.0, 160.0),
  (680.0, 120.0), (680.0, 85.0), (715.0, 50.0), (860.0, 50.0), (915.0, 105.0), (915.0, 270.0),
  (850.0, 335.0), (850.0, 400.0), (810.0, 440.0), (700.0, 440.0), (660.0, 400.0), (660.0, 360.0),
  (630.0, 330.0), (300.0, 330.0),
]

// The course as evenly spaced points, so that finding a place on it takes no search.
const route_steps = 600

const route: List<Point> =
  evenly_spaced(rounded(rounded(rounded(corners.map(((x, y)) => point(x, y))))))

// Cuts each corner off, and keeps the ends.
fn rounded(points: [Point]) -> List<Point> {
  var cut: List<Point> = [points[0]]
  for i in 1..points.size {
    (from, to) = (points[i - 1], points[i])
    share = min(0.25, 14.0 / from.distance_to(to))
    cut.extend([from.toward(to, share), to.toward(from, share)])
  }

  cut + [points[points.size - 1]]
}

fn evenly_spaced(points: [Point]) -> List<Point> {
  List.filled_by(route_steps + 1, step => along(points, F64(step) / F64(route_steps)))
}

// The point that's this share of the way along a line of points.
pub fn along(points: [Point], share: F64) -> Point {
  var length = 0.0
  for i in 1..points.size { length += points[i - 1].distance_to(points[i]) }

  var left = length * share
  for i in 1..points.size {
    leg = points[i - 1].distance_to(points[i])
    if left < leg { return points[i - 1].toward(points[i], left / leg) }
    left -= leg
  }

  points[points.size - 1]
}

// A place on the course. `aside` moves it to the runners' right, which is the inside of the loop.
pub fn on_course(meters: F64, aside: F64 = 0.0) -> Point {
  steps = meters.clamp(0.0, F64(course_meters)) / F64(course_meters) * F64(route_steps)
  step = steps.floor().to_int_clamped(0, route_steps - 1)
  (from, to) = (route[step], route[step + 1])
  middle = from.toward(to, steps - F64(step))
  scale = aside / from.distance_to(to)
  point(middle.x - (to.y - from.y) * scale, middle.y + (to.x - from.x) * scale)
}

pub fn stretch(from: Int, to: Int) -> Text {
  pieces = (to - from).ceil_div(100)
  outline(List.filled_by(pieces + 1, i => on_course(F64(min(from + i * 100, to)))))
}

pub const depot = point(465.0, 250.0)

pub fn table_site(station: Station) -> Point { on_course(F64(station.meters), aside: 25.0) }

// The back streets that a van takes from the depot.
pub fn van_road(station: Station) -> List<Point> {
  site = table_site(station)
  turns: List<Point> = match station {
    :ropery => [point(site.x + (site.y - depot.y), depot.y)]
    :chapel => [point(site.x + (depot.y - site.y), depot.y)]
    :tannery => [point(site.x, depot.y)]
    :brewery => [point(site.x - (depot.y - site.y), depot.y)]
    :observatory => [point(site.x - 60.0, depot.y), point(site.x, depot.y - 60.0)]
    :lighthouse => [point(site.x - (site.y - depot.y).abs(), depot.y)]
    :fish_market => [point(site.x - 60.0, depot.y), point(site.x, depot.y + 60.0)]
    :guildhall => [point(site.x - (site.y - depot.y), depot.y)]
  }

  [depot] + turns + [site]
}

expect on_course(0.0) == point(330.0, 440.0)
expect on_course(F64(course_meters)).distance_to(point(300.0, 330.0)) < 0.01

// The runners set off to the west, so their right is up the map.
expect on_course(0.0, aside: 10.0).distance_to(point(330.0, 430.0)) < 0.01
expect along([point(0.0, 0.0), point(30.0, 0.0), point(30.0, 10.0)], 0.875) == point(30.0, 5.0)
