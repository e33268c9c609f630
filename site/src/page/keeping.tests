import shading { Vec2, vec2 }
import test_tabs { BrowserTab, css, wait }
import ../testing/pictures { chart_hue, drag, draw_frame, map_hue, map_pixel, sheet_of }
import ../testing/visits { open_page, open_with_pictures, reload, stored, time_of }
import ../testing/worlds { opening_world }
import ../town/game { Game }
import ../town/land
import ../town/network { Course, Road }
import ../town/setup { Site }

with test_tabs

const welcome = "This is the network that was left here. Start over has others."
const apology = "The kept network couldn't be read, so this is Market towns."
const warning = "This browser won't keep your changes, so a reload will lose them."
const inspector = "An inspector acts if you don't"
const rye = "Show where the rye really is"

fn names(tab: BrowserTab) -> List<Text> { tab.texts(css(".name")) }

fn use_tool(tab: BrowserTab, tool: Str, at: Vec2, to: Vec2? = none) {
  tab.click(tool)
  drag(tab, "#map", map_pixel(tab, at), map_pixel(tab, to else at))
}

fn door_of(id: Int) -> Vec2 { opening_world().network.businesses[id].at }

fn setting_of(tab: BrowserTab, which: Str) -> Text {
  tab.type("Which bins", which)
  tab.texts(css("output"))[0]
}

test "a drawn network and its settings come back after a reload, with trade behind them" {
  set_time_limit(480s)
  tab = open_with_pictures()
  expect tab.count(css(".toast")) == 0
  tab.click("Start over")
  tab.click("Empty land")
  doors = [vec2(110, 50), vec2(150, 30), vec2(190, 60)]
  for k, tool in ["Farm", "Mill", "Shop"] { use_tool(tab, tool, doors[k]) }
  for k in 0..2 { use_tool(tab, "Road", doors[k], to: doors[k + 1]) }
  tab.type("Which bins", "Barley Mill")
  tab.type("Deliveries between emptyings", "1")
  tab.click("Phone")
  tab.click(inspector)
  places = tab.bounding_boxes(css(".name"))

  reload(tab)
  expect tab.is_visible(welcome) and time_of(tab) == "02:54"
  expect names(tab) == ["Alder Farm", "Barley Mill", "Crow Stores"]
  expect tab.bounding_boxes(css(".name")) == places
  expect setting_of(tab, "Barley Mill") == "every 2 deliveries"
  expect setting_of(tab, "Crow Stores") == "every 6 deliveries"
  expect tab.attribute("Phone", "aria-pressed") == "true"
  expect not tab.is_checked(inspector) and tab.is_checked(rye)

  // Only the roads can have brought the shop flour to sell.
  expect stored(tab).roads == [Road { from: 0, to: 1 }, Road { from: 1, to: 2 }]
  expect tab.texts(css(".balance dl div"))[1] != "Sold 0 g"
  world = Game.of(stored(tab)).world
  sack = sheet_of(tab, world).thread_of(world, 0) else panic("the first sack doesn't show")
  draw_frame(tab)
  expect chart_hue(tab, sack.from) == :flour
  tab.click("Compare recalls")
  expect tab.is_visible("Nothing has been recalled yet.")
}

test "a removed mill and its roads stay gone, and a new shop has a name of its own" {
  set_time_limit(480s)
  tab = open_with_pictures()
  use_tool(tab, "Remove", door_of(4))
  reload(tab)
  left = names(tab)
  expect left.size == 14 and not left.has("Elm Mill") and stored(tab).roads.size == 16
  draw_frame(tab)
  expect map_hue(tab, Course { start: door_of(1), end: door_of(4) }.at(0.7)) == :green

  use_tool(tab, "Shop", vec2(44, 42))
  expect names(tab) == left + ["Pike Stores"]
}

test "each kind of change is kept by itself" {
  set_time_limit(480s)
  tab = open_with_pictures()
  use_tool(tab, "Shop", vec2(44, 42))
  expect stored(tab).sites.size == 16
  use_tool(tab, "Road", vec2(44, 42), to: door_of(3))
  expect stored(tab).roads.last() == Road { from: 3, to: 15 }
  use_tool(tab, "Inspect", vec2(44, 42), to: vec2(40, 46))
  expect (stored(tab).sites[15].at - vec2(40, 46)).length() < 0.5
  use_tool(tab, "Remove", opening_world().network.course(Road { from: 2, to: 5 }).at(0.6))
  expect not stored(tab).roads.has(Road { from: 2, to: 5 })
  use_tool(tab, "Remove", vec2(40, 46))
  expect stored(tab).sites.size == 15

  tab.type("Deliveries between emptyings", "7")
  expect stored(tab).usual_routine == :topped_up and stored(tab).sites[3].routine == :topped_up
  tab.type("Which bins", "Dove Mill")
  tab.type("Deliveries between emptyings", "0")
  expect stored(tab).usual_routine == :topped_up and stored(tab).sites[3].routine == :every_1
  tab.click("Letter")
  expect stored(tab).post == :letter
  tab.click(inspector)
  expect not stored(tab).has_inspector
  tab.click(rye)
  expect not stored(tab).shows_rye
}

test "the setting for new bins and the rye's switch come back, and outlast the next change" {
  tab = open_page(is_playing: true)
  tab.click("Start over")
  tab.click("Empty land")
  tab.type("Deliveries between emptyings", "2")
  tab.click(rye)
  for post in ["Letter", "Phone"] {
    tab.reload()
    expect names(tab).is_empty() and tab.texts(css("output")) == ["every 3 deliveries"]
    expect not tab.is_checked(rye)
    tab.click(post)
  }
}

test "there's no message once everything is again as on a first visit" {
  set_time_limit(480s)
  tab = open_with_pictures()
  tab.click(rye)
  reload(tab)
  expect tab.is_visible(welcome)
  tab.click(rye)
  use_tool(tab, "Remove", opening_world().network.course(Road { from: 2, to: 5 }).at(0.6))
  use_tool(tab, "Road", door_of(2), to: door_of(5))
  reload(tab)
  expect stored(tab).roads != first_setup().roads and tab.count(css(".toast")) == 0
}

// ## When it can't be kept or read

fn spoiled(change: fn(edit Setup)) -> Text {
  var wrong = Setup { ..first_setup(), post: :phone, has_inspector: false, shows_rye: false }
  change(edit wrong)
  wrong.written()
}

fn with_shops(count: Size) -> Text {
  spoiled(it => {
    it.roads = []
    it.sites = List.filled_by(count, k => {
      at = vec2(110 + F32(k % 6) * 16, 12 + F32(k / 6) * 16)
      Site { kind: :shop, name: "Elm Stores {k + 2}", at, routine: :every_1 }
    })
  })
}

test "whatever is wrong with what was kept, the page opens as on a first visit, and says why" {
  set_time_limit(480s)
  full = with_shops(28)
  expect names(open_page(kept: :text(full), is_playing: true)).size == 28
  for text in [
    full[..full.size / 2],
    with_shops(29),
    spoiled(it => it.sites[4].at.x = land.river_x(60)),
    spoiled(it => it.roads.push(Road { from: 0, to: 10 })),
    spoiled(it => it.sites[4].name = "Dove Mill"),
    "",
    `{"more":` + "[".repeat(200_000),
  ] {
    tab = open_page(kept: :text(text), is_playing: true)
    expect tab.is_visible(apology) and tab.count(css(".toast")) == 1
    expect names(tab) == first_setup().sites.map(site => site.name)
    expect tab.texts(css("output")) == ["every 6 deliveries"]
    expect tab.attribute("Courier", "aria-pressed") == "true"
    expect tab.is_checked(inspector) and tab.is_checked(rye)
    tab.close()
  }
}

test "with the storage full, building works, there's one warning, and a later change is kept" {
  set_time_limit(480s)
  tab = open_with_pictures()
  tab.set_storage_full(true)
  for y in [F32(12), 42, 80] {
    use_tool(tab, "Shop", vec2(40, y))
    expect tab.is_visible(warning) and tab.count(css(".toast")) == 1
  }

  expect names(tab).size == 18
  wait(message_time)
  tab.click("Phone")
  expect tab.count(css(".toast")) == 0

  tab.set_storage_full(false)
  tab.click("Letter")
  expect stored(tab).sites.size == 18
}

// ## Several tabs

test "the tab that was changed last is kept whole, and neither changes the other" {
  set_time_limit(480s)
  (first, second) = (open_with_pictures(), open_with_pictures())
  use_tool(first, "Remove", door_of(14))
  use_tool(second, "Remove", door_of(10))
  expect names(first).has("Kiln Stores") and not names(first).has("Otter Stores")
  expect names(second).has("Otter Stores") and not names(second).has("Kiln Stores")

  // None of these changes anything: the same setting, three refusals, a recall and a while's trade.
  first.click("Courier")
  use_tool(first, "Shop", vec2(92, 42))
  use_tool(first, "Road", door_of(0), to: door_of(1))
  use_tool(first, "Inspect", door_of(4), to: vec2(92, 42))
  first.click("Recall that sack")
  first.click("Play")
  wait(1s)
  first.close()
  expect names(open_with_pictures(kept: :as_left)) == names(second)
}
