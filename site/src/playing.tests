// Ways for a page test to handle the canvas. Points are in the disk, from -1 to 1 each way.
import test_tabs { BrowserTab, TestColor, css, open_tab, wait }
import ./geometry/plane { Point }

pub fn pond() -> Text { css("canvas") }

pub fn open_pond() -> BrowserTab {
  tab = open_tab("/")
  wait(100ms)
  tab
}

pub fn in_pixels(tab: BrowserTab, point: Point) -> Point {
  (point + 1.0) * (tab.bounding_box(pond()).width / 2.0)
}

pub fn point_at(tab: BrowserTab, point: Point) {
  pixels = in_pixels(tab, point)
  tab.point_at(pond(), pixels.x, pixels.y)
}

// The pause before letting go keeps the drag from being a flick.
pub fn drag(tab: BrowserTab, start: Point, end: Point) {
  point_at(tab, start)
  tab.pointer_down()
  point_at(tab, end)
  wait(300ms)
  tab.pointer_up()
  wait(50ms)
}

pub type Look = lit | dark | moss | other

pub fn look_at(tab: BrowserTab, point: Point) -> Look {
  pixels = in_pixels(tab, point)
  look_of(tab.color_at(pond(), pixels.x, pixels.y))
}

fn look_of(color: TestColor) -> Look {
  if color.g > 150 and color.b > 140 and color.g > color.r { return :lit }
  if color.b < 125 and color.b > color.g and color.g > color.r { return :dark }
  if color.g < 90 and color.g > color.b and color.g > color.r { return :moss }
  :other
}
