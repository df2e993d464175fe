// Draws the plane as a binary PPM, with one pixel for each pair and nothing else.
import ./palette { Pixel, pixel_at }
import ./planes { Plane }
import ./tallies { has_widest_margin }

spec fn header(width: Int, height: Int) -> [u8] { "P6\n{width} {height}\n255\n" }

// Whether a reader finds this pixel after `index` others, in an image whose pixels begin at
// `start`.
spec fn has_pixel(image: [u8], start: Int, index: Int, pixel: Pixel) -> Bool {
  at = start + 3 * index
  0 <= at <= image.size - 3
    and image[at] == pixel.red
    and image[at + 1] == pixel.green
    and image[at + 2] == pixel.blue
}

pub fn draw(plane: Plane, widest_margin: Int) -> List<u8> {
  proved require has_widest_margin(plane, widest_margin)
  spec width = plane.first.count()
  spec height = plane.second.count()
  spec start = header(width, height).size
  claim header(width, height).is_prefix_of(result)
  claim result.size == start + 3 * width * height
  claim every y in 0..height {
    every x in 0..width {
      has_pixel(result, start, y * width + x, pixel_at(plane, x, y, widest_margin))
    }
  }

  var image = copy "P6\n{plane.first.count()} {plane.second.count()}\n255\n".bytes
  for y, row in plane.rows {
    invariant image.size == start + 3 * (y * width) and header(width, height).is_prefix_of(image)

    // The rows above are in place.
    invariant every above in 0..y {
      every x in 0..width {
        has_pixel(image, start, above * width + x, pixel_at(plane, x, above, widest_margin))
      }
    }

    spec before = image
    for x in 0..row.size {
      invariant image.size == before.size + 3 * x and before.is_prefix_of(image)
      invariant every left in 0..x {
        has_pixel(image, start, y * width + left, pixel_at(plane, left, y, widest_margin))
      }

      pixel = pixel_at(plane, x, y, widest_margin)
      image.extend([pixel.red, pixel.green, pixel.blue])
    }
  }

  image
}
