// What the words beside the hand say, and whether they can be seen. words.tests tries the
// forecast's last sentences on random games, with no page.
import random
import test_tabs { BrowserTab, css, wait }
import ../playing {
  add_roof, choose, give_hammock, houses_built, lies_inside, line, middle_of, open_free_town,
  open_phone, open_saved, open_town, roof_on, sample, screens, site, totals, touch_at, window_of,
}
import ../rules/deal { Deal }
import ../rules/diary { Diary }
import ../rules/game { Mode, Roofing }
import ../rules/roofs { Roof }

with test_tabs

// What it says.

// Theo is larger than Ada, but the second room is too steep for him.
test "the forecast names who would move in, and then they do" {
  tab = open_town()
  choose(tab, "Barn")
  tab.focus(site(0))
  expect tab.texts(css(".advice h2")) == ["10,000 tiles = 6,710 + 3,290"]
  expect tab.is_visible("6,710 tiles at 35°, for Ursula the bear")
  expect tab.is_visible("3,290 tiles at 55°, for Ada")
  expect tab.texts(css(".moving b")) == ["Ada", "Ursula"]
  expect tab.texts(css(".gain")) == ["+13"] and tab.texts(css("#score")) == ["8"]

  tab.press("enter")
  tab.press("escape")
  expect tab.is_visible("Ursula the bear and Ada moved in.")
  expect totals(tab) == ["21", "15"]
  expect line(tab) == ["Miso", "Dot", "Theo", "Imani", "Bjorn", "Honey"]
  expect tab.attribute(css(".house:nth-child(2)"), "data-home") == "bear"
  expect tab.attribute(css(".house:nth-child(3)"), "data-home") == "person"
}

test "the forecast tells of the sun, and of the roofs that it earns" {
  tab = open_town(roofs: 2)
  choose(tab, "Saltbox", is_flipped: true)
  tab.focus(site(4))
  expect tab.is_visible("2,516 tiles at 40°, for Theo, in the sun")
  expect tab.is_visible("839 tiles at 50°, for Pickle the cat, in the sun")
  expect tab.texts(css(".extras")) == ["The sunlight earns 2 more roofs."]
}

test "the forecast warns who would give up, and then they do" {
  tab = open_town(roofs: 20)
  first = line(tab)[0]
  tab.focus(site(24))
  expect tab.texts(css(".leaving b")) == [first] and tab.is_visible("{first} gives up waiting.")
  tab.press("enter")
  tab.press("escape")
  expect not line(tab).has(first)
  expect tab.has_text(css(".advice"), "{first} gave up waiting.")
}

test "a roof that takes one footbridge's place and sprouts another tells of both" {
  tab = open_free_town()
  add_roof(tab, 0, "Cottage", is_flipped: true)
  add_roof(tab, 2, "Lean-to")
  for house in [4, 5] { add_roof(tab, house, "Gable", is_flipped: true) }
  choose(tab, "Gable")
  tab.focus(site(7))
  expect tab.has_text(
    css(".extras"),
    "It sprouts 1 footbridge. It takes the place of 1 footbridge.",
  )
  expect tab.texts(css(".gain")) == ["+0"] and tab.texts(css("#score")) == ["26"]
  tab.press("enter")
  expect tab.texts(css("#score")) == ["26"] and tab.count(css(".footbridge")) == 1
}

test "a roof that nobody would move into gains nothing, and the news says so" {
  tab = open_town(roofs: 8)
  choose(tab, "Gable")
  tab.focus(site(6))
  expect tab.texts(css(".gain")) == ["+0"]
  rooms = tab.texts(css(".advice p", showing: "tiles at"))
  expect rooms.map(text => "{text.cut(' ').0}") == ["420", "419"]
  expect rooms.all(text => text.contains("empty for now"))
  tab.press("enter")
  tab.press("escape")
  expect tab.texts(css(".advice p")) == ["Both new rooms are empty. Bjorn gave up waiting."]
  expect totals(tab) == ["95", "11"]
}

test "a roof that takes a bridge's place can lose points, and is forecast to" {
  tab = open_free_town(moves: [
    :sapling(:near_left), roof_on(1, :saltbox), roof_on(3, :lean_to), roof_on(0, :saltbox),
  ])

  choose(tab, "Gable")
  tab.focus(site(4))
  expect tab.texts(css(".gain")) == ["−5"] and totals(tab)[0] == "49"
  expect tab.has_text(css(".advice"), "for Dot the beetle")
  expect tab.texts(css(".extras")) == ["It takes the place of 1 footbridge."]
  tab.press("enter")
  expect totals(tab)[0] == "44"
}

test "a roof that's refused says why, and costs nothing" {
  tab = open_town(roofs: 6)
  before = tab.texts(css(".totals dd, .roof-card b, .line b"))
  add_roof(tab, 12, "Saltbox")
  tab.press("enter")
  expect tab.has_text(css(".advice"), "under 60 tiles") and tab.count(css(".clash")) == 1
  expect tab.name_of(site(12)).ends_with("blocked")
  expect tab.texts(css(".totals dd, .roof-card b, .line b")) == before
}

fn figure(tab: BrowserTab, selector: Str) -> Int {
  tab.texts(css(selector))[0].to_int() else panic("{selector} doesn't show a number")
}

test "all through a game, each roof brings the points, roofs and bridges that were forecast" {
  set_time_limit(120s)
  tab = open_town()
  tab.click("Wind")
  for (house, shape, is_flipped) in sample {
    choose(tab, shape.label, is_flipped: is_flipped)
    tab.focus(site(house))
    extras = tab.texts(css(".extras")).join("")
    points = figure(tab, "#score") + figure(tab, ".gain")
    roofs = figure(tab, "#roofs-left") + (if extras.contains("earns 2 more") { 1 } else { -1 })
    bridges = figure(tab, ".bridges dd") / 4
      + (if extras.contains("sprouts 1 footbridge") { 1 } else { 0 })
      - (if extras.contains("place of 1 footbridge") { 1 } else { 0 })

    tab.press("enter")
    expect (figure(tab, "#score"), figure(tab, "#roofs-left")) == (points, roofs)
    tab.press("escape")
    expect tab.count(css(".footbridge")) == bridges
  }
}

// Whether it can be seen.

// The words are cut off at the edge of their box, and of the window.
fn is_in_sight(tab: BrowserTab, target: Str, width: Int, height: Int) -> Bool {
  frame = tab.bounding_box(css(".advice .words"))
  tab.bounding_boxes(target)
    .all(box => lies_inside(box, frame) and lies_inside(box, window_of(width, height)))
}

fn whole() -> Text { css(".advice h2, .advice p") }
fn heading() -> Text { css(".advice h2") }
fn warning() -> Text { css(".advice p", showing: "gives up") }

test "in a window, all of a long forecast is in sight, and the picture stays where it was" {
  set_time_limit(120s)
  (width, height) = each((1280, 800), (1100, 700), (800, 600))
  tab = open_town(roofs: 14)
  tab.resize(width, height)
  choose(tab, "Barn")
  before = tab.bounding_box(css("#house-0"))
  tab.hover(css("#site-6 .ring"))
  expect is_in_sight(tab, whole(), width, height) and tab.bounding_box(css("#house-0")) == before
  expect tab.texts(whole()) == [
    "839 tiles = 563 + 276",
    "Orson gives up waiting.",
    "563 tiles at 85°, for Juno the cat, in the sun",
    "276 tiles at 5°, for Bead the beetle, in the sun",
    "4 beetles find empty rooms.",
  ]
}

test "on a phone, the heading and who gives up are in sight, and Build can be tapped" {
  set_time_limit(120s)
  (width, height) = each((390, 844), (320, 568), (667, 375))
  tab = open_phone(14)
  tab.resize(width, height)
  choose(tab, "Barn")
  tab.tap(css("#site-6 .ring"))
  expect [heading(), warning()].all(target => is_in_sight(tab, target, width, height))
  expect lies_inside(tab.bounding_box("Build"), window_of(width, height))
  tab.tap("Build")
  expect houses_built(tab) == 31
}

test "the warning that the hammock's owner would give up is in sight, with all the rest" {
  tab = open_town(roofs: 12)
  tab.resize(1200, 800)
  give_hammock(tab, "Bjorn")
  tab.hover(css("#site-23 .ring"))
  expect is_in_sight(tab, whole(), 1200, 800)
  expect tab.texts(whole()) == [
    "1,144 tiles = 671 + 473",
    "Bjorn gives up waiting.",
    "671 tiles at 0°, for Mochi the cat, in the sun",
    "473 tiles at 90°, empty for now, in the sun",
    "The sunlight earns 2 more roofs. It earns a seed. Tick the beetle finds an empty room.",
  ]
}

test "each of the sample's forecasts is all in sight" {
  set_time_limit(120s)
  tab = open_town()
  tab.resize(1152, 720)
  tab.click("Wind")
  for (house, shape, is_flipped) in sample {
    choose(tab, shape.label, is_flipped: is_flipped)
    tab.focus(site(house))
    expect tab.count(css(".planned")) == 2 and is_in_sight(tab, whole(), 1152, 720)
    tab.press("enter")
    tab.press("escape")
  }
}

// Of the roofs that could be tried in a random game, and would make someone give up, this is the
// one with the most to tell.
fn wordiest_try(number: Int, mode: Mode) -> (Diary, Roofing) {
  var town = Game(Deal(number), mode), rng = random.new(number)
  var tries = List<(Int, Diary, Roofing)>()
  for _ in 0..20 {
    roof = Roof { shape: town.hand[rng.below(town.hand.size)], is_flipped: rng.chance(0.5) }
    var nexts = List<Game>()
    for house in town.tree.open_sites() {
      roofing = Roofing { site: house, roof }
      next = town.after(:roof(roofing)) else continue
      if next.gave_up is not none {
        length = words.side_effects(town, next).size
          + next.newest_houses().sum(room => words.letting(next, room).size)
        tries.push((length, Diary { town: number, mode, moves: town.moves }, roofing))
      }

      nexts.push(next)
    }

    town = rng.choice(nexts) else continue
  }

  (_, diary, roofing) = tries.max_by(it => it.0) else panic("nobody would ever give up")
  (diary, roofing)
}

test "on any screen a forecast's warning is in sight, and from 800 × 600 up all of it is" {
  set_time_limit(120s)
  (number, mode, has_touch) = each(
    (26, Mode.dealt, true),
    (32, Mode.dealt, false),
    (14, Mode.free, true),
    (39, Mode.free, false),
  )
  (diary, roofing) = wordiest_try(number, mode)
  tab = open_saved(diary, has_touch: has_touch)
  tab.click("Wind")
  choose(tab, roofing.roof.shape.label, is_flipped: roofing.roof.is_flipped)
  sizes = screens(30)
  first_houses = sizes.map(((width, height)) => {
    tab.resize(width, height)
    tab.bounding_box(css("#house-0"))
  })

  tab.focus(site(roofing.site))
  for i, (width, height) in sizes {
    tab.resize(width, height)
    needed = if width >= 800 and height >= 600 {
      [whole(), warning()]
    } else {
      [heading(), warning()]
    }

    expect needed.all(target => is_in_sight(tab, target, width, height))
    expect tab.bounding_box(css("#house-0")) == first_houses[i]
    if has_touch {
      expect lies_inside(tab.bounding_box("Build"), window_of(width, height))
    }
  }
}

test "a finger can scroll to the rest of a forecast, and the next one starts at its top again" {
  set_time_limit(120s)
  (width, height) = each((320, 568), (568, 320))
  tab = open_phone(12)
  tab.resize(width, height)
  tab.click("Wind")
  tab.tap(css("#site-23 .ring"))
  expect not is_in_sight(tab, css(".extras"), width, height)
  (x, y) = middle_of(tab, css(".advice"))
  touch_at(tab, (x, y + 30.0))
  tab.finger_move(css("html"), x, y - 190.0)
  tab.finger_up()
  wait(500ms)
  expect is_in_sight(tab, css(".extras"), width, height) and tab.count(css(".planned")) == 2
  expect lies_inside(tab.bounding_box("Build"), window_of(width, height))

  if each(false, true) { tab.tap("Flip") } else { tab.tap(css("#site-20 .ring")) }
  expect [heading(), warning()].all(target => is_in_sight(tab, target, width, height))
}
