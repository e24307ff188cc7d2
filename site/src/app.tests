import test_tabs { TestColor, css, open_tab }

test "the first room's rug is drawn on B3, and its scrap on E3" with test_tabs {
  tab = open_tab("/")
  expect tab.color_at(css("#room"), 152.0, 324.0) == TestColor { r: 122, g: 82, b: 179, a: 255 }
  expect tab.color_at(css("#room"), 392.0, 319.0) == TestColor { r: 255, g: 255, b: 255, a: 255 }
}
