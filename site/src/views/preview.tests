import json
import random
import test_tabs { BrowserTab, css, open_tab }
import ../rules/examples { Example }
import ../rules/track { Track }
import ../steps { cell, enter, keep_text, open_design }

with test_tabs

fn captions(tab: BrowserTab) -> Text { tab.texts(css(".caption")).join(", ") }

test "each region is captioned with its width, and a left-out one is hidden" {
  tab = open_tab("/")
  expect captions(tab)
    == "header 1232 px, menu 220 px, article 684 px, sidebar 280 px, footer 988 px"
  enter(tab, "Screen width", "599")
  expect captions(tab) == "header 567 px, menu 567 px, article 567 px, footer 567 px"
  expect not tab.is_visible(css(".page-sidebar"))
  expect tab.bounding_box(css(".page-menu")).y > tab.bounding_box(css(".page-article")).y
}

test "a region is flagged up to the last width that the checks name" {
  tab = open_tab("/")
  enter(tab, "Screen width", "723")
  expect tab.texts(css(".too-narrow b")) == ["sidebar"]
  enter(tab, "Screen width", "724")
  expect tab.count(css(".too-narrow")) == 0
}

test "the browser gives each region the width that was worked out for it" {
  set_time_limit(120s)
  tab = open_design(each(Example.magazine, Example.dashboard).design())
  for screen in [320, 599, 600, 1023, 1024, 1777] {
    enter(tab, "Screen width", "{screen}")
    scale = F64(screen) / tab.bounding_box(css(".screen")).width
    said = tab.texts(css(".caption span"))
    boxes = tab.bounding_boxes(css(".mock"))

    // The browser lays out in 64ths of a pixel, so a whole width can come out a little short.
    expect boxes.map(box => "{(box.width * scale + 0.05).floor().to_fixed(0)} px") == said
  }
}

test "the article still shows under a header that's taller than the frame" {
  tab = open_tab("/")
  enter(tab, "Screen width", "390")
  tab.click("Row 1: fit the content, at least 72px")
  tab.click(each("Fixed size", "Fit the content"))
  enter(tab, css(".track-editor input"), "900")
  expect tab.bounding_boxes(css(".mock")).count(box => box.height > 10.0) == 4
}

test "every painted region has its fixed height, or else room for some content" {
  set_time_limit(3m)
  sizes: List<Track> = [:fixed(1), :fixed(149), :fixed(4000), :share(1), :share(12), :share(24)]
  var rng = random.new(1)
  tab = open_tab("/")
  tab.type("Slide through the widths", "390")
  scale = 390.0 / tab.bounding_box(css(".screen")).width
  for _ in 0..60 {
    rows = List.filled_by(4, _ => sizes[rng.below(sizes.size)])
    var design = Example.magazine.design()
    for index, row in rows {
      design.change_layout(0, it => it.grid.resize_track(:row, index, row))
    }

    keep_text(tab, json.encode(design))
    boxes = tab.bounding_boxes(css(".mock")).sorted_by(box => box.y)
    expect boxes.size == 4
    for index, row in rows {
      height = (boxes[index].height * scale).round()
      expect if row is :fixed(pixels) { height == F64(pixels) } else { height >= 40.0 }
    }
  }
}

test "a fitting row has its least height or its 48 px of content, and none of the leftover" {
  var design = Example.magazine.design()
  for index, least in [0, 47, 49, 200] {
    design.change_layout(0, it => it.grid.resize_track(:row, index, :fit(least)))
  }

  tab = open_design(design)
  enter(tab, "Screen width", "390")
  scale = 390.0 / tab.bounding_box(css(".screen")).width
  boxes = tab.bounding_boxes(css(".mock")).sorted_by(box => box.y)
  expect boxes.map(box => (box.height * scale).round()) == [48.0, 48.0, 49.0, 200.0]
}

test "dragging the edge resizes the screen, and the painter follows" {
  tab = open_tab("/")
  stage = tab.bounding_box(css("#stage"))
  tab.hover(css(".handle"))
  tab.pointer_down()

  // Half of the stage is a quarter of the ruler's 1920 pixels. The handle is held by its middle.
  tab.point_at(css("#stage"), stage.width / 2.0 + 12.0, 100.0)
  expect tab.value("Screen width").to_int() is some(476..=484)
  expect tab.value("Layout name") == "Phone"
  tab.press("escape")
  tab.pointer_up()
  expect tab.is_visible("Desktop at 1280 px")
}

test "the preview centers a page at its maximum, and reaches far enough to show that" {
  (maximum, reach, left) = each((1200, 1920, 384.0), (4000, 4320, 184.0))
  tab = open_tab("/")
  enter(tab, "Max. page width", "{maximum}")
  expect tab.attribute("Slide through the widths", "max") == "{reach}"
  expect tab.attribute(css(".handle"), "aria-valuemax") == "{reach}"
  enter(tab, "Screen width", "{reach}")
  (screen, header) = (tab.bounding_box(css(".screen")), tab.bounding_box(css(".page-header")))
  scale = F64(reach) / screen.width
  expect ((header.x - screen.x) * scale).round() == left
  expect (header.width * scale).round() == F64(maximum - 48)
}

test "the edge doesn't shrink a screen that's wider than the ruler when it's pushed outward" {
  tab = open_tab("/")
  enter(tab, "Screen width", "2560")
  tab.press_in(css(".handle"), "right")
  expect tab.value("Screen width") == "2560"
}

test "from any width, a nudge of the edge goes its own way, and not far" {
  set_time_limit(2m)
  (key, direction) = each(("left", -1), ("right", 1))
  tab = open_tab("/")
  for width in [0, 320, 1023, 1920, 1921, 3000, 4160] {
    enter(tab, "Screen width", "{width}")
    tab.press_in(css(".handle"), key)
    after = tab.value("Screen width").to_int() else panic("the field holds a number")
    is_at_end = if direction < 0 { width == 0 } else { width >= 1920 }
    expect if is_at_end { after == width } else { 0 < (after - width) * direction <= 100 }
  }
}

test "there's no preview while a region is misshapen, even in another layout" {
  tab = open_tab("/")
  tab.click(cell(2, 2))
  enter(tab, "Screen width", "400")
  expect tab.is_visible("To repair in Desktop: header, article")
  expect tab.count(css(".mock")) == 0
}
