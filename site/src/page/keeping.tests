import shading { vec2 }
import test_tabs { BrowserTab, css, wait }
import ../testing/controls {
  bin_menu, inspector_switch, rye_switch, set_bins, slide_to, start_over_with, use_tool,
}
import ../testing/pictures { chart_hue, draw_frame, map_hue, sheet_of }
import ../testing/readings { names, shown_setting }
import ../testing/visits { open_page, open_with_pictures, reload, stored, time_of }
import ../testing/worlds {
  alder_farm, along_road, barley_farm, crow_farm, door_of, dove_mill, elm_mill, fen_mill,
  kiln_stores, otter_stores,
}
import ../town/game { Game }
import ../town/land
import ../town/network { Course, Road }
import ../town/setup { Site }

with test_tabs

const welcome = "This is the network that was left here. Start over has others."
const apology = "The kept network couldn't be read, so this is Market towns."
const warning = "This browser won't keep your changes, so a reload will lose them."

fn setting_of(tab: BrowserTab, which: Str) -> Text {
  tab.type(bin_menu, which)
  shown_setting(tab)
}

test "a drawn network and its settings come back after a reload, with trade behind them" {
  set_time_limit(480s)
  tab = open_with_pictures()
  expect tab.count(css(".toast")) == 0
  start_over_with(tab, :empty)
  doors = [vec2(110, 50), vec2(150, 30), vec2(190, 60)]
  for k, tool in ["Farm", "Mill", "Shop"] { use_tool(tab, tool, doors[k]) }
  for k in 0..2 { use_tool(tab, "Road", doors[k], to: doors[k + 1]) }
  set_bins(tab, "Barley Mill", :every_2)
  tab.click("Phone")
  tab.click(inspector_switch)
  places = tab.bounding_boxes(css(".name"))

  reload(tab)
  expect tab.is_visible(welcome) and time_of(tab) == "02:54"
  expect names(tab) == ["Alder Farm", "Barley Mill", "Crow Stores"]
  expect tab.bounding_boxes(css(".name")) == places
  expect setting_of(tab, "Barley Mill") == "every 2 deliveries"
  expect setting_of(tab, "Crow Stores") == "every 6 deliveries"
  expect tab.attribute("Phone", "aria-pressed") == "true"
  expect not tab.is_checked(inspector_switch) and tab.is_checked(rye_switch)

  // Only the roads can have brought the shop flour to sell.
  expect stored(tab).roads == [Road { from: 0, to: 1 }, Road { from: 1, to: 2 }]
  expect tab.texts(css(".balance dl div"))[1] != "Sold 0 g"
  world = Game.of(stored(tab)).world
  sack = sheet_of(tab, world).thread_of(world, 0) else panic("the first sack doesn't show")
  draw_frame(tab)
  expect chart_hue(tab, sack.from) == :flour
  tab.click("Compare recalls")
  expect tab.is_visible("Nothing has been recalled yet.")
}

test "a removed mill and its roads stay gone, and a new shop has a name of its own" {
  set_time_limit(480s)
  tab = open_with_pictures()
  use_tool(tab, "Remove", door_of(elm_mill))
  reload(tab)
  left = names(tab)
  expect left.size == 14 and not left.has("Elm Mill") and stored(tab).roads.size == 16
  draw_frame(tab)
  expect map_hue(tab, Course { start: door_of(barley_farm), end: door_of(elm_mill) }.at(0.7))
    == :green

  use_tool(tab, "Shop", vec2(44, 42))
  expect names(tab) == left + ["Pike Stores"]
}

test "each kind of change is kept by itself" {
  set_time_limit(480s)
  tab = open_with_pictures()
  use_tool(tab, "Shop", vec2(44, 42))
  expect stored(tab).sites.size == 16
  use_tool(tab, "Road", vec2(44, 42), to: door_of(dove_mill))
  expect stored(tab).roads.last() == Road { from: dove_mill, to: 15 }
  use_tool(tab, "Inspect", vec2(44, 42), to: vec2(40, 46))
  expect (stored(tab).sites[15].at - vec2(40, 46)).length() < 0.5
  use_tool(tab, "Remove", along_road(crow_farm, fen_mill))
  expect not stored(tab).roads.has(Road { from: crow_farm, to: fen_mill })
  use_tool(tab, "Remove", vec2(40, 46))
  expect stored(tab).sites.size == 15

  slide_to(tab, :topped_up)
  expect stored(tab).usual_routine == :topped_up
    and stored(tab).sites[dove_mill].routine == :topped_up
  set_bins(tab, "Dove Mill", :every_1)
  expect stored(tab).usual_routine == :topped_up
    and stored(tab).sites[dove_mill].routine == :every_1
  tab.click("Letter")
  expect stored(tab).post == :letter
  tab.click(inspector_switch)
  expect not stored(tab).has_inspector
  tab.click(rye_switch)
  expect not stored(tab).shows_rye
}

test "the setting for new bins and the rye's switch come back, and outlast the next change" {
  tab = open_page(is_playing: true)
  start_over_with(tab, :empty)
  slide_to(tab, :every_3)
  tab.click(rye_switch)
  for post in ["Letter", "Phone"] {
    tab.reload()
    expect names(tab).is_empty() and shown_setting(tab) == "every 3 deliveries"
    expect not tab.is_checked(rye_switch)
    tab.click(post)
  }
}

test "there's no message once everything is again as on a first visit" {
  set_time_limit(480s)
  tab = open_with_pictures()
  tab.click(rye_switch)
  reload(tab)
  expect tab.is_visible(welcome)
  tab.click(rye_switch)
  use_tool(tab, "Remove", along_road(crow_farm, fen_mill))
  use_tool(tab, "Road", door_of(crow_farm), to: door_of(fen_mill))
  reload(tab)
  expect stored(tab).roads != first_setup().roads and tab.count(css(".toast")) == 0
}

// ## When it can't be kept or read

fn spoiled(change: fn(edit Setup)) -> Text {
  var wrong = Setup { ..first_setup(), post: :phone, has_inspector: false, shows_rye: false }
  change(edit wrong)
  wrong.written()
}

fn with_shops(count: Size) -> Text {
  spoiled(it => {
    it.roads = []
    it.sites = List.filled_by(count, k => {
      at = vec2(110 + F32(k % 6) * 16, 12 + F32(k / 6) * 16)
      Site { kind: :shop, name: "Elm Stores {k + 2}", at, routine: :every_1 }
    })
  })
}

test "whatever is wrong with what was kept, the page opens as on a first visit, and says why" {
  set_time_limit(480s)
  full = with_shops(28)
  expect names(open_page(kept: :text(full), is_playing: true)).size == 28
  for text in [
    full[..full.size / 2],
    with_shops(29),
    spoiled(it => it.sites[elm_mill].at.x = land.river_x(60)),
    spoiled(it => it.roads.push(Road { from: alder_farm, to: kiln_stores })),
    spoiled(it => it.sites[elm_mill].name = "Dove Mill"),
    "",
    `{"more":` + "[".repeat(200_000),
  ] {
    tab = open_page(kept: :text(text), is_playing: true)
    expect tab.is_visible(apology) and tab.count(css(".toast")) == 1
    expect names(tab) == first_setup().sites.map(site => site.name)
    expect shown_setting(tab) == "every 6 deliveries"
    expect tab.attribute("Courier", "aria-pressed") == "true"
    expect tab.is_checked(inspector_switch) and tab.is_checked(rye_switch)
    tab.close()
  }
}

test "with the storage full, building works, there's one warning, and a later change is kept" {
  set_time_limit(480s)
  tab = open_with_pictures()
  tab.set_storage_full(true)
  for y in [F32(12), 42, 80] {
    use_tool(tab, "Shop", vec2(40, y))
    expect tab.is_visible(warning) and tab.count(css(".toast")) == 1
  }

  expect names(tab).size == 18
  wait(message_time)
  tab.click("Phone")
  expect tab.count(css(".toast")) == 0

  tab.set_storage_full(false)
  tab.click("Letter")
  expect stored(tab).sites.size == 18
}

// ## Several tabs

test "the tab that was changed last is kept whole, and neither changes the other" {
  set_time_limit(480s)
  (first, second) = (open_with_pictures(), open_with_pictures())
  use_tool(first, "Remove", door_of(otter_stores))
  use_tool(second, "Remove", door_of(kiln_stores))
  expect names(first).has("Kiln Stores") and not names(first).has("Otter Stores")
  expect names(second).has("Otter Stores") and not names(second).has("Kiln Stores")

  // None of these changes anything: the same setting, three refusals, a recall and a while's trade.
  first.click("Courier")
  use_tool(first, "Shop", vec2(92, 42))
  use_tool(first, "Road", door_of(alder_farm), to: door_of(barley_farm))
  use_tool(first, "Inspect", door_of(elm_mill), to: vec2(92, 42))
  first.click("Recall that sack")
  first.click("Play")
  wait(1s)
  first.close()
  expect names(open_with_pictures(kept: :as_left)) == names(second)
}
