import test_tabs { BoundingBox, css, wait }
import ../browsing { is_within, open_at, phone, totals }

with test_tabs

// Each caption is all on the map, and clear of every marker and of the other captions.
fn are_clear(captions: [BoundingBox], markers: [BoundingBox], map: BoundingBox) -> Bool {
  every i in 0..captions.size {
    is_within(captions[i], map)
      and not (markers + captions[..i]).any(it => it.overlaps(captions[i]))
  }
}

test "with the hut near the summit, no caption covers a marker, a caption or a leg's number" {
  set_time_limit(5m)
  (code, notes) = each(
    ("3.5.6.5.4-6.3.0-22.96-52.62-128.45", "out of reach"),
    ("3.5.6.5.4-6.3.0-22.96-52.62-128.33", "out of reach"),
    ("3.5.6.5.4-8.3.0-auto.lake.nohut.summit-22.96-52.62-98.62", "skipped"),
  )
  tab = open_at(phone, each("", "miles-") + code)
  for width in [320, 390, 820, 1_440] {
    tab.resize(width, 900)
    wait(1s)
    captions = tab.bounding_boxes(css(".caption"))
    markers = tab.bounding_boxes(css(".handle, .peak"))
    expect are_clear(captions, markers, tab.bounding_box(css("#map")))
    expect not tab.bounding_boxes(css(".tag"))
      .any(tag => (captions + markers).any(it => it.overlaps(tag)))
    expect tab.texts(css(".caption i")).join(", ") == notes
  }
}

test "the walk that ends beside a summit that's out of reach is 10.36 km" {
  tab = open_at(phone, "3.5.6.5.4-6.3.0-22.96-52.62-128.45")
  expect tab.texts(css(".marker-summit i")) == ["out of reach"] and totals(tab).0 == "10.36 km"
}
