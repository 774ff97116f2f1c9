// Ways for a page test to play, and to read the page back. Points are in the disk, from -1 to 1.
// Every test counts tiles from 0, as the code does, and the page's words count them from 1.
import json
import test_tabs { BrowserTab, css, open_blank_tab, wait }
import ../geometry/camera { Camera }
import ../geometry/dial { Tool }
import ../geometry/plane { Point }
import ../geometry/tiling { Tiling }
import ../geometry/waters { Water }
import ../puzzle { Puzzle }
import ../round { Progress }
import ../rules/pond { Tile }
import ./scan { Look, Scan }

pub fn pond() -> Text { css("#pond") }

// A tab, with a camera of the test's own that's moved as the page's should be. So if a tile isn't
// where this expects it, the page has lost track of it.
pub data Player { tab: BrowserTab, tiling: Tiling, camera: Camera }

// ---- Opening the page

// Goes to an address, which has to show this pond. Without a tab, it opens a new one.
pub fn Player.at(water: Water, address: Str, tab: BrowserTab? = none) -> Player {
  opened = tab else open_blank_tab()
  opened.visit(address)
  wait(100ms)
  opened.set_frame_rate(20)
  watching(opened, water)
}

// Goes to the first puzzle whose fish is under this tile. `asked` is saved as its questions so far.
pub fn Player.new(
  water: Water,
  fish: Tile,
  asked: List<Tile>? = none,
  tab: BrowserTab? = none,
) -> Player {
  opened = tab else open_blank_tab()
  puzzle = Puzzle { water, number: number_for(water, fish) }
  if asked is some(tiles) {
    opened.store(:tab, "hunt", json.encode(Progress { puzzle, asked: tiles }))
  }

  Player.at(water, "/?pond={water.name}&fish={puzzle.number}", tab: opened)
}

// The mouse has a desktop's window, and a finger has a phone's.
pub fn tab_for(tool: Tool) -> BrowserTab {
  tab = open_blank_tab()
  if tool == :finger {
    tab.add_touch_screen()
    tab.resize(390, 750)
  }

  tab
}

// Presses a button that brings another pond, and starts again from the middle of that one.
pub fn Player.go_to_pond(edit self, water: Water, button: Str) {
  @tab.click(button)
  wait(100ms)
  self = watching(@tab, water)
}

fn watching(tab: BrowserTab, water: Water) -> Player {
  expect tab.texts(css(".ponds [aria-pressed=true] b")) == [water.title]
  Player { tab, tiling: water.tiling(), camera: Camera() }
}

// puzzle.tests pins which tile each number gives.
fn number_for(water: Water, fish: Tile) -> Int {
  tiling = water.tiling()
  var number = 0
  while Puzzle { water, number }.fish_in(tiling.pond) != fish { number += 1 }
  number
}

// ---- Where things are

pub fn Player.sees(self, tile: Tile) -> Point { @camera.sees(@tiling, tile) }

// Where a point is seen, given where it is from the tile's center.
pub fn Player.on_tile(self, tile: Tile, point: Point) -> Point {
  @camera.lens.after(@tiling.frames[tile]).apply(point)
}

// Pixels from the canvas's corner.
fn Player.in_pixels(self, point: Point) -> Point { Scan(@tab).in_pixels(point) }

// A spot is in pixels from the window's corner.
pub fn Player.middle_of(self, target: Str) -> Point {
  box = @tab.bounding_box(target)
  Point { x: box.x + box.width / 2.0, y: box.y + box.height / 2.0 }
}

// ---- What the player does

pub fn Player.point_at(self, point: Point) {
  pixels = @in_pixels(point)
  @tab.point_at(pond(), pixels.x, pixels.y)
}

pub fn Player.hover(self, tile: Tile) { @point_at(@sees(tile)) }

// Begins a press, which lasts until `lift`. Each finger that's down needs a number of its own.
pub fn Player.put_down(self, tool: Tool, point: Point, finger: Int = 1) {
  @put_down_on(pond(), tool, @in_pixels(point), finger: finger)
}

fn Player.put_down_on(self, target: Str, tool: Tool, pixels: Point, finger: Int = 1) {
  if tool == :finger {
    @tab.finger_down(target, pixels.x, pixels.y, finger: finger)
  } else {
    @tab.point_at(target, pixels.x, pixels.y)
    @tab.pointer_down()
  }
}

pub fn Player.lift(self, tool: Tool, finger: Int = 1) {
  if tool == :finger { @tab.finger_up(finger: finger) } else { @tab.pointer_up() }
}

// Clicks or taps a point of the disk.
pub fn Player.press(self, tool: Tool, point: Point) {
  @put_down(tool, point)
  @lift(tool)
}

// Clicks or taps whatever is at a spot, which may be a dialog or its backdrop.
pub fn Player.press_spot(self, tool: Tool, spot: Point) {
  top = css(if @dialog() is none { "html" } else { "dialog" })
  box = @tab.bounding_box(top)
  @put_down_on(top, tool, spot - Point { x: box.x, y: box.y })
  @lift(tool)
}

pub fn Player.click(self, tile: Tile) {
  @press(:mouse, @sees(tile))
  wait(50ms)
}

// Asks by key, which works however small the tile is.
pub fn Player.ask(self, tile: Tile) {
  @hover(tile)
  @tab.press("a")
  wait(50ms)
}

// Asks the first twelve tiles, which loses the first fish of run 7 or of run 270301.
pub fn Player.empty_purse(self) {
  for tile in 0..12 { @ask(tile) }
  expect @headline() == "The fish got away"
}

// The pause before letting go keeps the drag from being a flick.
pub fn Player.drag(edit self, start: Point, end: Point) {
  @put_down(:mouse, start)
  @point_at(end)
  wait(300ms)
  @lift(:mouse)
  wait(50ms)
  @camera.drag(@tiling, start, end)
}

// Throws the water from the middle toward `end`. The test's own camera doesn't follow this.
pub fn Player.flick(self, end: Point) {
  @put_down(:mouse, plane.origin)
  for move in 1..=4 {
    wait(16ms)
    @point_at(end * (F64(move) / 4.0))
  }

  @lift(:mouse)
}

// Waits for the page to glide to a tile.
pub fn Player.arrive_at(edit self, tile: Tile) {
  wait(2s)
  @camera.glide_to(@tiling.centers[tile])
  @camera.advance(@tiling, 2.0)
}

// Clicks a row of the list of clues, counting from 0, and goes straight to its tile.
pub fn Player.go_to_clue(edit self, row: Int, tile: Tile) {
  @tab.set_reduced_motion(true)
  @tab.click(css(".clues li:nth-child({row + 1}) button"))
  @arrive_at(tile)
}

// ---- What the page says

pub fn Player.headline(self) -> Text { @tab.texts(css(".standing h2")).join("") }

pub fn Player.news(self) -> Text { @tab.texts(css(".standing p")).join(" ") }

pub fn Player.clues(self) -> List<Text> { @tab.texts(css(".clue")) }

// The purse, the fish caught and the best.
pub fn Player.figures(self) -> Text { @tab.texts(css(".purse dd")).join(" ") }

pub fn Player.run_name(self) -> Text { @tab.texts(css(".purse p")).join("") }

pub fn Player.card(self) -> Text { @tab.texts(css(".catch h3")).join("") }

pub fn Player.route_words(self) -> Text { @tab.texts(css(".route")).join("") }

// The title of the dialog that's open. One that had no title would give "", and not none.
pub fn Player.dialog(self) -> Text? {
  if @tab.count(css("dialog")) == 0 { none } else { @tab.texts(css("dialog h2")).join("") }
}

// The tile that the page says is in the middle.
pub fn Player.middle(self) -> Tile {
  number = @tab.name_of(pond()).words().list().filter_map(word => word.to_int()).first()
  (number else panic("the canvas's label names a tile")) - 1
}

// The tiles that come to the middle during this time.
pub fn Player.passes_through(self, time: Duration) -> List<Tile> {
  var passed = List<Tile>()
  for _ in 0..time.ms() / 100 {
    if passed.last() != @middle() { passed.push(@middle()) }
    wait(100ms)
  }

  passed
}

// ---- What the canvases show

// This looks a little to one side of the center, where a number may be.
pub fn Player.look_at(self, tile: Tile) -> Look {
  Scan(@tab).look_at(@on_tile(tile, plane.outward(0.31, 0.45)))
}

// The routes cross the middle tile, so this goes by most of the points around its center.
pub fn Player.is_middle_lit(self) -> Bool {
  scan = Scan(@tab)
  List.filled_by(7, at => scan.look_at(plane.outward(0.31, F64(at)))).count(it => it == :lit) >= 4
}

// The tiles that are drawn lit, of the first `count`.
pub fn Player.lit_tiles(self, count: Int) -> List<Tile> {
  List.filled_by(count, tile => tile).filter(tile => @look_at(tile) == :lit)
}

// Lines and pads are pale or warm, so they have far more red in them than the water does.
pub fn Player.is_marked(self, seen: Point) -> Bool { Scan(@tab).color_at(seen).r > 90 }

pub fn Player.is_line_between(self, start: Tile, end: Tile) -> Bool {
  @is_marked(plane.between(@sees(start), @sees(end), 0.4))
}

pub fn Player.is_outlined(self, tile: Tile) -> Bool {
  edge = plane.outward(@tiling.shape.stride() / 2.0 - 0.03, 0.0)
  @is_marked(@on_tile(tile, edge))
}

// The fish circles its tile, so this looks all the way round.
pub fn Player.shows_fish(self, tile: Tile) -> Bool {
  List.filled_by(8, at => plane.outward(0.29, F64(at) * 0.785)).any(point => {
    pixels = @in_pixels(@on_tile(tile, point))
    color = @tab.color_at(css("#surface"), pixels.x, pixels.y)
    color.r > 240 and color.b < 150 and color.a > 240
  })
}
