// What the scenes about several screens do in a tab, and read from it.
import test_tabs { BrowserTab, css, role }

pub fn go(tab: BrowserTab, link: Str) { tab.click(role(:link, link)) }

// As in "300 kPa".
pub fn chosen_pressure(tab: BrowserTab) -> Text? {
  pressed = css(".pressure-picker [aria-pressed=true]")
  if tab.count(pressed) == 0 { none } else { tab.name_of(pressed) }
}

// The ways to leave a screen and come back to it.
pub type Trip = link | back | reload

// The typing that each notice quotes. If several fields had some, it has spaces between them.
pub fn quotes(tab: BrowserTab) -> List<Text> {
  notices = tab.texts(css("#notices")).join(" ")
  notices.split_text("You had typed: “").list()[1..].map(rest => Text(rest.cut_text("”").0))
}

// Whether a notice has this text, even as part of a longer quote.
pub fn is_quoted(tab: BrowserTab, part: Str) -> Bool {
  tab.count(css("#notices"), showing: part) > 0
}
