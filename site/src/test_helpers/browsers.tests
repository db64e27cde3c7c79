// Setting up a browser, and opening the page in it.
import test_tabs { BrowserTab, open_blank_tab }
import ../state/copier { Copier }

pub const save_key = "lake-all-progress"

// Every frame has to run while a test waits for the water to settle. Five a second are much quicker
// than sixty, and enough unless the test is about the water in motion.
const few_frames = 5

// `saved` is the text of a save that's there before the page loads. Tabs share what's saved, unless
// they name different browsers.
pub fn open_page(
  address: Str,
  browser: Str = "tab",
  saved: Str? = none,
  is_storage_full: Bool = false,
  has_sound: Bool = true,
  has_touch: Bool = false,
  window: (Int, Int)? = none,
  time_zone: Str? = none,
  frame_rate: Int = few_frames,
) -> BrowserTab {
  tab = open_blank_tab(browser: browser)
  if saved is some(text) { tab.store(:local, save_key, text) }
  if is_storage_full { tab.set_storage_full(true) }
  if not has_sound { tab.store(:local, "lake-all-sound", "false") }
  if has_touch { tab.add_touch_screen() }
  if window is some((width, height)) { tab.resize(width, height) }
  if time_zone is some(zone) { tab.set_time_zone(zone) }
  tab.visit(address)
  tab.set_frame_rate(frame_rate)
  tab
}

// Plays a browser that won't copy.
pub data RefusingCopier {}

pub RefusingCopier is Copier {
  fn write(self, _text: Str) -> Copier.write { :refused }
}
