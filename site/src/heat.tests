import test_tabs { TestColor, css }
import ./geometry/plane { Point }
import ./helpers/playing { Player }
import ./helpers/scan { Scan }

test "an answer has one color on the chart, in the list of clues and on the pond" with test_tabs {
  style = "background-color: rgb(246, 142, 159);"
  player = Player.at(:pool, "/?pond=pool&fish=7")
  expect player.tab.texts(css(".bars li:last-child b")) == ["3"]
  expect player.tab.attribute(css(".bars li:last-child div"), "style") == "height: 3rem; {style}"

  player.click(0)
  expect player.tab.texts(css(".clue .pad")) == ["3"]
  expect player.tab.attribute(css(".clue .pad"), "style") == style
  expect Scan(player.tab).color_at(Point { x: -0.14 })
    == TestColor { r: 246, g: 142, b: 159, a: 255 }
}
