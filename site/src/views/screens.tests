// Helpers for the tests of where things are on a screen, which need a real layout, and so run in
// Chromium.
import test_tabs { BrowserTab, css, open_blank_tab, wait }

// A width and a height, in pixels.
pub type Screen = (Int, Int)

// The smallest screens, some common ones, and those on each side of where the layout changes.
pub const screens: List<Screen> = [
  (320, 568), (320, 705), (375, 667), (390, 800), (481, 568), (568, 568), (820, 1180),
  (568, 320), (667, 375), (799, 320), (800, 320), (844, 390), (641, 640), (642, 641),
  (568, 480), (568, 481), (1024, 641), (1920, 320), (1920, 1080),
]

pub fn phone(screen: Screen = (390, 800)) -> BrowserTab {
  tab = open_blank_tab()
  tab.add_touch_screen()
  tab.resize(screen.0, screen.1)
  tab.visit("/")
  tab
}

pub fn resize(tab: BrowserTab, screen: Screen) {
  tab.resize(screen.0, screen.1)
  wait(1.3s)
}

// Whether a part of the window can all be seen. That takes both of the next two.
pub fn is_in_sight(tab: BrowserTab, target: Str, screen: Screen) -> Bool {
  is_on_screen(tab, target, screen) and is_clear_of_controls(tab, target)
}

// Whether every match lies wholly within the screen.
pub fn is_on_screen(tab: BrowserTab, target: Str, screen: Screen) -> Bool {
  tab.bounding_boxes(target).all(box => {
    box.x >= 0.0
      and box.x + box.width <= F64(screen.0)
      and box.y >= 0.0
      and box.y + box.height <= F64(screen.1)
  })
}

// Whether it's between the top of the screen and the foot of the stage, and either above the
// controls or to their left.
pub fn is_clear_of_controls(tab: BrowserTab, target: Str) -> Bool {
  box = tab.bounding_box(target)
  (stage, bench) = (tab.bounding_box(css(".stage")), tab.bounding_box(css(".bench")))
  box.y >= 0.0
    and box.y + box.height <= stage.y + stage.height
    and (box.y + box.height <= bench.y or box.x + box.width <= bench.x)
}
