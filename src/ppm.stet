// Draws the plane as a binary PPM, with one pixel for each pair and nothing else.
import ./palette { pixel_for }
import ./planes { Plane }

pub fn draw(plane: Plane, widest_margin: Int) -> List<u8> {
  var image = copy "P6\n{plane.first.count()} {plane.second.count()}\n255\n".bytes
  for row in plane.rows {
    for verdict in row {
      pixel = pixel_for(verdict, widest_margin)
      image.extend([pixel.red, pixel.green, pixel.blue])
    }
  }

  image
}
