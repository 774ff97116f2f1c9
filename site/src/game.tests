import test_tabs { css, open_blank_tab, open_tab, wait }
import ./helpers/playing { Player }
import ./helpers/stand_ins { come_back }

with test_tabs

test "a reload keeps the fish and the clues" {
  player = Player(:pool, 9)
  player.click(0)
  player.click(1)
  player.tab.reload()
  wait(100ms)
  expect player.clues() == ["2 Hot at tile 1 21 left", "1 Scalding at tile 2 4 left"]
  expect player.lit_tiles(29) == [8, 9, 10, 11]
  player.click(9)
  player.tab.reload()
  expect player.headline() == "Caught in 3 questions"
  expect player.route_words() == "The gold route is a shortest one from tile 1: 2 steps."
}

test "leaving a hunt half done has to be confirmed" {
  player = Player(:pool, 9)
  player.click(0)
  player.tab.click("Lake")
  player.tab.click("Keep looking")
  expect player.headline() == "21 tiles could hide it"
  player.tab.click("Lake")
  player.tab.click("Hide a new fish")
  expect player.headline() == "1,625 tiles could hide it" and player.clues().is_empty()

  // The link that this began with doesn't come back.
  player.tab.reload()
  expect player.headline() == "1,625 tiles could hide it"
}

test "Escape keeps a hunt that's half done" {
  player = Player.at(:pool, "/?pond=pool&fish=7")
  player.click(0)
  player.tab.click("Marsh")
  expect player.dialog() == "Let this fish go?"
  player.tab.press("escape")
  expect player.dialog() is none and player.clues() == ["3 Warm at tile 1 56 left"]
  expect player.headline() == "56 tiles could hide it" and player.lit_tiles(85).size == 56
}

test "a new fish in a smaller pond, in the middle of the winning glide, starts afresh" {
  var player = Player(:lake, 700)
  player.click(700)
  player.arrive_at(700)
  player.click(701)
  player.click(700)

  // The ripple, the route and the mouse are all now on tiles that the pool doesn't have.
  player.tab.click("Go to tile 702, which said 1 step")
  wait(300ms)
  player.tab.press_in("Pool", "enter")
  expect player.headline() == "85 tiles could hide it" and player.tab.is_visible("Ask tile 1")
  expect player.passes_through(1s) == [0]

  player.tab.press("a")
  for _ in 0..6 {
    if player.headline().starts_with("Caught") { break }
    player.tab.press("h")
    player.tab.press("a")
  }

  expect player.route_words().starts_with("The gold route is a shortest one from tile 1:")
}

test "the next fish is in the same pond" {
  player = Player(:marsh, 0)
  player.click(0)
  expect player.route_words() == "It was in the very middle of the pond."
  player.tab.click("Next fish")
  expect player.headline() == "441 tiles could hide it"
  expect not player.shows_fish(0)
}

test "a challenge's link hides the same fish in a friend's browser" {
  player = Player(:pool, 9)
  player.click(0)
  player.click(9)
  player.tab.click("Challenge a friend")
  (words, some(query)) = (player.tab.copied() else "").cut_last('?') else panic("it has a link")
  expect words.starts_with("I caught this fish in 2 questions. Can you do better? http")

  friend = Player.at(:pool, "/?{query}", tab: open_blank_tab(browser: "friend"))
  friend.click(9)
  expect friend.headline() == "Caught in 1 question"
}

test "a broken link or a damaged save still gives a game" {
  expect open_tab("/?pond=sea&fish=x").texts(css(".standing h2")) == ["232 tiles could hide it"]

  tab = open_blank_tab()
  tab.store(:tab, "hunt", `{"puzzle":{"water":"pool","number":1},"asked":[-1,0,0,5000]}`)
  tab.visit("/")
  expect tab.count(css(".clue")) == 1
}

test "a link doesn't take the place of a hunt that's half done, unless the player says so" {
  player = Player(:pool, 9)
  player.click(0)
  player.tab.visit("/?pond=lake&fish=42")
  expect player.clues() == ["2 Hot at tile 1 21 left"]
  player.tab.click("Keep looking")
  player.click(1)
  player.tab.reload()
  expect player.headline() == "4 tiles could hide it"

  player.tab.click("Hide a new fish")
  expect player.headline() == "1,625 tiles could hide it"
  player.tab.reload()
  player.tab.click("Ask tile 1")
  expect player.news() == "The fish is 4 steps from tile 1."
  expect player.tab.address() == "/?pond=lake&fish=42"
}

test "a link opens at once if there's nothing to lose" {
  player = Player(:pool, 9, asked: each([], [0, 9]))
  player.tab.visit("/?pond=lake&fish=42")
  expect player.headline() == "1,625 tiles could hide it"
  player.tab.click("Ask tile 1")
  expect player.news() == "The fish is 4 steps from tile 1."
}

test "a page that Back restores has the clues that were found since it was left" {
  player = Player(:pool, 9)
  player.click(0)
  come_back(player, "hunt", `{"puzzle":{"water":"pool","number":37},"asked":[0,1,11]}`)
  player.click(8)
  player.tab.reload()
  expect player.clues() == [
    "2 Hot at tile 1 21 left",
    "1 Scalding at tile 2 4 left",
    "2 Hot at tile 12 2 left",
    "1 Scalding at tile 9 1 left",
  ]
}

test "a page that Back restores keeps a later hunt, even one in a smaller pond" {
  var player = Player(:lake, 700, asked: [701, 700])
  player.go_to_clue(0, 701)
  come_back(player, "hunt", `{"puzzle":{"water":"pool","number":37},"asked":[0]}`)
  player.tab.click("Keep looking")
  expect player.clues() == ["2 Hot at tile 1 21 left"] and player.middle() == 0
  player.tab.press("right")
  player.tab.press("a")
  player.tab.press("n")
  player.tab.press("n")
  player.tab.press("a")
  expect player.route_words() == "The gold route is a shortest one from tile 1: 2 steps."
}

test "a page that Back restores drops a question that was about the hunt as it was left" {
  set_time_limit(120s)
  (save, headline) = each(
    (`{"puzzle":{"water":"lake","number":7},"asked":[0]}`, "1,008 tiles could hide it"),
    (`{"puzzle":{"water":"pool","number":7},"asked":[0,1]}`, "29 tiles could hide it"),
  )
  player = Player.at(:pool, "/?pond=pool&fish=7")
  player.click(0)
  player.tab.visit("/")
  player.tab.click("Marsh")
  expect player.dialog() == "Let this fish go?"
  come_back(player, "hunt", save)
  expect player.dialog() is none and player.headline() == headline
}

test "a page that Back restores asks afresh if its link would replace the later hunt" {
  player = Player.at(:pool, "/?pond=pool&fish=7")
  player.click(0)
  player.tab.click("Marsh")
  come_back(player, "hunt", `{"puzzle":{"water":"lake","number":7},"asked":[0]}`)
  expect player.tab.has_text(css("dialog"), "This link is for another fish.")
  player.tab.click("Hide a new fish")
  expect player.headline() == "85 tiles could hide it" and player.dialog() is none
}

test "clues that couldn't be saved outlast news from another tab" {
  player = Player(:pool, 9, asked: [0])
  player.tab.set_storage_full(true)
  player.click(1)
  player.tab.store(:local, "muted", "true")
  player.tab.fire_event(css("main"), "storage")
  wait(100ms)
  expect player.clues() == ["2 Hot at tile 1 21 left", "1 Scalding at tile 2 4 left"]
}

const broken_notice = "This link is broken, so its fish wasn't opened."

test "a broken link says so, over a fresh hunt, and goes on saying it" {
  query = each("?pond=lake&fish=7.", "?pond=ocean&fish=7", "?pond=lake", "?fish=7")
  tab = open_tab("/{query}")
  expect tab.is_visible(broken_notice)
  expect tab.texts(css(".standing h2")) == ["232 tiles could hide it"]
  wait(1m)
  expect tab.is_visible(broken_notice) and tab.address() == "/{query}"
}

test "the other parts of an address don't break a link" {
  expect not open_tab("/?from=mail").is_visible(broken_notice)

  tab = open_tab("/?pond=lake&fish=7&from=mail")
  tab.click("Ask tile 1")
  expect not tab.is_visible(broken_notice)
  expect tab.texts(css(".clue")) == ["6 Cool at tile 1 1,008 left"]
}

test "a broken link leaves the tab's hunt alone, and its notice goes with the next new fish" {
  player = Player.at(:pool, "/?pond=pool&fish=7")
  player.click(0)
  player.tab.visit("/?pond=lake&fish=7.")
  expect player.tab.is_visible(broken_notice) and player.dialog() is none
  expect player.clues() == ["3 Warm at tile 1 56 left"]
  expect player.headline() == "56 tiles could hide it"

  player.tab.click("Marsh")
  player.tab.click("Keep looking")
  expect player.tab.is_visible(broken_notice) and player.tab.address() == "/?pond=lake&fish=7."

  player.tab.click("Marsh")
  player.tab.click("Hide a new fish")
  expect not player.tab.is_visible(broken_notice)
  player.tab.reload()
  expect not player.tab.is_visible(broken_notice) and player.headline() == "441 tiles could hide it"
}

test "dismissing the notice leaves the address to be corrected" {
  tab = open_tab("/?pond=lake&fish=7.")
  tab.click("Dismiss")
  tab.click("Ask tile 1")
  expect not tab.is_visible(broken_notice) and tab.address() == "/?pond=lake&fish=7."
  tab.reload()
  expect tab.is_visible(broken_notice)
}

test "a broken link outlasts leaving the run and going back, and goes with the run's next fish" {
  player = Player.at(:pool, "/?run=7")
  player.ask(59)
  player.tab.visit("/?run=7.")
  player.tab.click("Leave the run")
  player.tab.click("Back to the run")
  expect player.tab.is_visible(broken_notice) and player.tab.address() == "/?run=7."
  player.tab.click("Next fish")
  expect not player.tab.is_visible(broken_notice) and player.tab.address() == "/"
  expect player.headline() == "232 tiles could hide it" and player.figures() == "14 1 1"
}

// Ways to write each part of a link. The first leaves it out, and the next two can be read.
const pond_parts: List<Text> = [
  "", "pond=pool", "pond=p%6Fol", "pond=Pool", "pond=", "pond", "pond=%",
]

const fish_parts: List<Text> = [
  "", "fish=7", "fish=007", "fish=7)", "fish=", "fish", "fish=%E9", "fish=99999999999999999999",
]

test "every link either opens its fish or says that it's broken, and a broken one costs no clue" {
  set_time_limit(120s)

  // One hunt is half done, and the other is over, which a good link would replace without asking.
  asked = each("[0]", "[0,9]")
  save = `{"puzzle":{"water":"pool","number":37},"asked":` + asked + "}"
  player = Player.at(:pond, "/")
  tab = player.tab
  for pond_way, pond_part in pond_parts {
    for fish_way, fish_part in fish_parts {
      tab.store(:tab, "hunt", save, is_heard: false)
      address = "/?{pond_part}&from=mail&{fish_part}"
      tab.visit(address)
      is_good = 1 <= pond_way <= 2 and 1 <= fish_way <= 2
      is_broken = not is_good and (pond_way, fish_way) != (0, 0)
      expect (address, tab.is_visible(broken_notice)) == (address, is_broken)
      if is_good {
        if asked == "[0]" { tab.click("Hide a new fish") }
        expect tab.stored(:tab, "hunt") == `{"puzzle":{"water":"pool","number":7},"asked":[]}`
      } else {
        expect player.dialog() is none and tab.stored(:tab, "hunt") == save
        expect player.clues().first() == "2 Hot at tile 1 21 left"
      }
    }
  }
}
