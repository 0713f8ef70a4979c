// Helpers for the page tests, which work the browser itself: its window, storage and pointer.
import json
import test_tabs { BoundingBox, BrowserTab, css, open_blank_tab }
import ./rules/dossier { Dossier, Sighting }

pub fn open_sized(width: Int, height: Int, has_touch: Bool = false) -> BrowserTab {
  tab = open_blank_tab()
  if has_touch { tab.add_touch_screen() }
  tab.resize(width, height)
  tab.visit("/")
  tab
}

// Opens the page with this summit or lesson saved. It shares no storage with the test's other tabs.
pub fn open_saved(saved: Str?) -> BrowserTab {
  tab = open_blank_tab(browser: "restarted")
  tab.store(:local, "summit", saved)
  tab.visit("/")
  tab
}

pub fn store_dossier(tab: BrowserTab, sightings: List<Sighting>) {
  tab.store(:local, "dossier", json.encode(Dossier { sightings }))
}

// It's none if nothing has been saved. A dossier that can't be read fails the test.
pub fn saved_dossier(tab: BrowserTab) -> Dossier? {
  json.decode<Dossier>(try tab.stored(:local, "dossier"))
}

pub fn sighting_count(tab: BrowserTab) -> Int { saved_dossier(tab)?.sightings.size else 0 }

pub fn middle(box: BoundingBox) -> (F64, F64) {
  (box.x + box.width / 2.0, box.y + box.height / 2.0)
}

// Clicks or taps whatever is at this point of the window.
pub fn click_at(tab: BrowserTab, point: (F64, F64), by_finger: Bool = false) {
  (x, y) = (point.0, point.1 - tab.bounding_box(css("html")).y)
  if by_finger {
    tab.finger_down(css("html"), x, y)
    tab.finger_up()
  } else {
    tab.point_at(css("html"), x, y)
    tab.pointer_down()
    tab.pointer_up()
  }
}
