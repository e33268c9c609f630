import test_tabs { BoundingBox, BrowserTab, css, wait }
import ../testing/controls { empty_the_mills_often }
import ../testing/drills { run_drill }
import ../testing/visits { open_page }

with test_tabs

fn middle(box: BoundingBox) -> (F64, F64) { (box.x + box.width / 2.0, box.y + box.height / 2.0) }

// A point's sales and flagged weight, as they'd be read off the axes.
fn read_off(tab: BrowserTab, point: Int) -> (F64, F64) {
  (x, y) = middle(tab.bounding_boxes(css(".plot .point"))[point])
  (x600, _) = middle(tab.bounding_box(css(".axes text", text: "600")))
  (x900, _) = middle(tab.bounding_box(css(".axes text", text: "900")))
  heights = tab.bounding_boxes(css(".axes .beside")).map(box => middle(box).1)
  (600.0 + 300.0 * (x - x600) / (x900 - x600), 100.0 * (y - heights[0]) / (heights[1] - heights[0]))
}

test "the picture has each row where its figures say, by its own label, on a desktop or a phone" {
  set_time_limit(480s)
  tab = open_page()
  empty_the_mills_often(tab)
  run_drill(tab)
  expect tab.texts(css(".axes .title")) == ["Sales an hour, kg", "Average flagged, kg"]
  expect tab.texts(css(".axes .beside")) == ["0", "100", "200", "300", "400", "500"]
  expect tab.texts(css(".label")) == ["as set", "1", "2", "3", "4", "6", "9", "14", "never"]
  expect tab.count(css(".joint")) == 7 and tab.count(css(".ring")) == 1
  expect tab.is_visible("Each row is one run of trade, so small differences are chance.")

  for (width, height) in [(1280, 720), (390, 800)] {
    tab.resize(width, height)
    wait(500ms)
    expect not tab.overflows_horizontally(css("dialog"))
    for (point, sales, flagged) in [(0, 1006.9, 99.0), (5, 1001.6, 219.7), (8, 1124.4, 412.4)] {
      seen = read_off(tab, point)
      expect (seen.0 - sales).abs() < 3.0 and (seen.1 - flagged).abs() < 3.0
    }

    (points, labels) = (tab.bounding_boxes(css(".point")), tab.bounding_boxes(css(".label text")))
    for k, label in labels {
      (near, at) = (middle(label), middle(points[k]))
      expect (near.0 - at.0).abs() < 45.0 and (near.1 - at.1).abs() < 25.0
      expect not labels[..k].any(other => other.overlaps(label))
    }
  }
}
