import ./verdicts { Margin }

fn Pixel.brightness(self) -> Int { Int(@red) + Int(@green) + Int(@blue) }

test "the ends of the scale are its own colours" {
  expect pixel_for(:clean(40), 40).css() == "#e6fff8"
  expect pixel_for(:clean(1), Int.max_value()).css() == "#0f3057"
}

test "a wider margin is brighter" {
  margin = each(1..100)
  expect pixel_for(:clean(margin), 100).brightness()
    < pixel_for(:clean(margin + 1), 100).brightness()
}

test "each order is warm, and clearly brighter than the next" {
  order = each(1..=5)
  expect tint(order).red > tint(order).blue
  if order < 5 {
    expect tint(order).brightness() > tint(order + 1).brightness() + 50
  }
}

test "a clean pixel is never warm" (a: Margin, b: Margin) {
  pixel = pixel_for(:clean(min(a, b)), max(a, b))
  expect pixel.blue > pixel.red
}
