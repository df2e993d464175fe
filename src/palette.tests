test "the ends of the scale are its own colours" {
  expect pixel_for(:clean(40), 40).css() == "#e6fff8"
  expect pixel_for(:clean(1), Int.max_value()).css() == "#0f3057"
}

test "a wider margin is brighter" {
  margin = each(1..100)
  expect pixel_for(:clean(margin), 100).brightness()
    < pixel_for(:clean(margin + 1), 100).brightness()
}

test "each order is warm, and clearly brighter than the next" {
  order = each(1..=5)
  expect tint(order).red > tint(order).blue
  if order < 5 {
    expect tint(order).brightness() > tint(order + 1).brightness() + 50
  }
}

test "a clean pixel is never warm" (a: Margin, b: Margin) {
  pixel = pixel_for(:clean(min(a, b)), max(a, b))
  expect pixel.blue > pixel.red
}

test "a shade is within 1 of the exact blend, in each of red, green and blue" {
  for margin in 1..=10_007 {
    shown = pixel_for(:clean(margin), 10_007)
    exact = blend(F32(margin) / 10_007)
    expect (Int(shown.red) - exact.red).abs() <= 1
    expect (Int(shown.green) - exact.green).abs() <= 1
    expect (Int(shown.blue) - exact.blue).abs() <= 1
  }
}

fn distance_from_grey(pixel: Pixel) -> Int {
  (Int(pixel.red) - grey.red).abs()
    + (Int(pixel.green) - grey.green).abs()
    + (Int(pixel.blue) - grey.blue).abs()
}

test "the grey is plainly unlike every shade and tint" {
  expect grey.red == grey.green and grey.green == grey.blue
  for pixel in scale { expect distance_from_grey(pixel) > 100 }
  for pixel in tints { expect distance_from_grey(pixel) > 100 }
}
