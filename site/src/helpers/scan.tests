// Reads the pond's pixels back. Points are in the disk, from -1 to 1 each way.
import test_tabs { BrowserTab, TestColor }
import ../geometry/dial { Dial }
import ../geometry/plane { Point }
import ./playing { pond }

pub type Look = lit | dark | moss | other

// This measures the canvas once, for a test that reads many of its pixels.
pub data Scan { tab: BrowserTab, dial: Dial }

pub fn Scan.new(tab: BrowserTab) -> Scan {
  Scan { tab, dial: Dial { width: tab.bounding_box(pond()).width } }
}

pub fn Scan.in_pixels(self, point: Point) -> Point { point * @dial.radius() + @dial.width / 2.0 }

pub fn Scan.color_at(self, point: Point) -> TestColor {
  pixels = @in_pixels(point)
  @tab.color_at(pond(), pixels.x, pixels.y)
}

pub fn Scan.look_at(self, point: Point) -> Look { look_of(@color_at(point)) }

fn look_of(color: TestColor) -> Look {
  if color.g > 150 and color.b > 130 and color.g > color.r + 50 { return :lit }

  // The gaps between the tiles are darker still.
  if 45 < color.b < 125 and color.b > color.g and color.g > color.r { return :dark }
  if color.g < 90 and color.g > color.b and color.g > color.r { return :moss }
  :other
}
