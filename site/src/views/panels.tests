import test_tabs { BrowserTab, css }
import ../helpers { balloon_charge, contents, drop_on, enter, open_on_phone, settle }

with test_tabs

// Those of the parts that a player needs between a rub and its placement that aren't wholly in
// view.
fn cut_off(tab: BrowserTab, width: Int, height: Int) -> List<Text> {
  needed: List<Text> = ["#room", "#status", "#cloths", ".score"]
  needed.filter(part => {
    box = tab.bounding_box(css(part))
    box.x < 0.0 or box.y < 0.0 or box.x + box.width > F64(width) or box.y + box.height > F64(height)
  })
}

fn is_crowded(tab: BrowserTab) -> Bool {
  boxes = tab.bounding_boxes(css("h1, button:not(.spot), canvas, #status, hgroup, dt, dd, .tip"))
  (any i in 0..boxes.size { boxes[..i].any(earlier => earlier.overlaps(boxes[i])) })
    or tab.overflows_horizontally(css("html, header, button, .panel, .score, .buttons"))
}

test "a phone on its side shows the whole game, and one drag rubs and places" {
  set_time_limit(120s)
  tab = open_on_phone(844, 390)
  enter(tab, 13)
  expect cut_off(tab, 844, 390) == [] and not is_crowded(tab)
  scale = tab.bounding_box(css("#cloths")).width / 308.0
  tab.finger_down(css("#cloths"), 140.0 * scale, 40.0)
  for _ in 0..3 {
    for x in [15.0, 140.0] { tab.finger_move(css("#cloths"), x * scale, 40.0) }
  }

  expect balloon_charge(tab) == "−12"
  drop_on(tab, "C5")
  settle(tab)
  expect contents(tab).starts_with("paper scrap on C1 with −6;") and cut_off(tab, 844, 390) == []
}
