import ./slides { Slide, smoothed }

fn rays_of(slide: Slide, circle: Circle) -> List<Ray> {
  photo = slide.photo()
  smooth = smoothed(photo)
  trace_at(smooth, circle, levels_of(smooth, circle).at(0.5))
}

fn trace_at(smooth: Plane, circle: Circle, level: F64) -> List<Ray> {
  var fan = Fan(smooth, circle, level)
  rays = Tracer { smooth, level, reach: 30.0 }.trace(edit fan)
  List.filled_by(ray_count, k => rays.at(k))
}

const middle = Circle { center: Point { x: 40.0, y: 40.0 }, radius: 10.0 }

test "the levels are those of the cell and the slide, whatever is beside it" {
  var slide = Slide(80, 80)
  slide.disc(40.0, 40.0, 10.0)
  slide.disc(40.0, 40.0, 3.0, shade: 0.9)
  slide.disc(62.0, 40.0, 10.0)
  levels = levels_of(smoothed(slide.photo()), middle)
  expect levels.background.is_near(35.0, 0.5) and levels.contrast().is_near(88.0, 2.0)
}

test "every ray ends on a disc's edge" {
  var slide = Slide(80, 80)
  slide.disc(40.0, 40.0, 10.0)
  expect rays_of(slide, middle).all(ray => ray.end is :edge and ray.length.is_near(10.0, 0.15))
}

test "a ray that leaves the picture finds no edge" {
  var slide = Slide(45, 80)
  slide.disc(40.0, 40.0, 10.0)
  rays = rays_of(slide, middle)
  expect rays[0].end == :unseen and rays[ray_count / 2].end == :edge
}

test "the gap between two cells is hollow" {
  var slide = Slide(80, 80)
  slide.disc(40.0, 29.0, 8.0)
  slide.disc(40.0, 51.0, 8.0)
  photo = slide.photo()
  smooth = smoothed(photo)
  expect trace_at(smooth, middle, 80.0)[0].end == :hollow
}
