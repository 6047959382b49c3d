// What the page tests share. Their clock starts on Monday 1 March 2027.
import test_tabs { BrowserTab, css, open_blank_tab, role }
import ./rules/agreement { Agreement }
import ./rules/exchange
import ./rules/fixtures { family, march, moves_of, plan_of }
import ./rules/plan { Plan, Proposal }

pub fn open_family(
  agreed: Agreement = family(),
  proposals: List<Proposal> = [],
  on_phone: Bool = false,
) -> BrowserTab {
  tab = open_blank_tab()
  if on_phone {
    tab.add_touch_screen()
    tab.resize(320, 700)
  }

  tab.store(:local, "plan", exchange.to_text(plan_of(agreed, proposals)))
  tab.visit("/")
  tab
}

// Another tab saves this plan. Unless it `is_heard`, the news hasn't yet reached `tab`. Returns the
// text that was stored.
pub fn save_in_another_tab(
  tab: BrowserTab,
  changed: Plan,
  is_heard: Bool = true,
) -> ignorable Text {
  text = exchange.to_text(changed)
  tab.store(:local, "plan", text, is_heard: is_heard)
  text
}

pub fn link_to(sent: Plan) -> Text { "/#plan={exchange.to_link_code(sent)}" }

pub fn day_of(night: Int) -> Text { css("#night-{night}") }

// The color of the first child's ribbon on each of these nights. A capital is a proposed change.
pub fn ribbon_of(tab: BrowserTab, first: Int, last: Int) -> Text {
  var letters = ""
  for night in first..=last {
    classes = tab.attribute(css("#night-{night} :nth-child(1 of .ribbon)"), "class") else ""
    letter = if classes.contains("home-a") { "a" } else { "b" }
    letters.add(if classes.contains("proposed") { letter.upper_ascii() } else { letter })
  }

  letters
}

// Most tests stay in March 2027, so these two take its day numbers in place of nights.
pub fn day(of_march: Int) -> Text { day_of(march(of_march)) }

pub fn ribbon(tab: BrowserTab, first_of_march: Int, last_of_march: Int) -> Text {
  ribbon_of(tab, march(first_of_march), march(last_of_march))
}

// Both children would spend Alex's weekend of 19 to 21 March with Sam.
pub fn wedding() -> Proposal {
  Proposal { id: 50, title: "Wedding", moves: moves_of([1, 2], march(19), march(21), :b) }
}

pub fn agree(tab: BrowserTab) {
  tab.click("Mark as agreed")
  tab.click("Yes, it's agreed")
}

// Each child's agreed nights with Alex, and then with Sam.
pub fn overnights(tab: BrowserTab) -> Text { tab.texts(css(".overnights strong")).join(" ") }

// The rows in a section of a dialog. Each is its topic, and how that stands before and after.
pub fn rows(tab: BrowserTab, section: Str) -> List<Text> {
  tab.texts(css("dialog .{section} :is(h4, dd)")).chunks(3).map(it => it.join(" | "))
}

// Opens the form for a new holiday, under Agreement.
pub fn add_holiday(tab: BrowserTab, kind: Str = "Your own, or a birthday") {
  tab.click("Add holiday")
  tab.click(role(:menuitem, kind))
}

// Fills in the form for a later pattern, under Agreement, and leaves it open.
pub fn enter_pattern(tab: BrowserTab, first: Str, preset: Str, child: Str = "All children") {
  tab.click("Add a later pattern")
  tab.type("First night", first)
  tab.type("Applies to", child)
  tab.type("Later pattern", preset)
}

pub fn open_agreement(agreed: Agreement = family(), proposals: List<Proposal> = []) -> BrowserTab {
  tab = open_family(agreed, proposals)
  tab.click("Agreement")
  tab
}

pub fn stored_plan(tab: BrowserTab) -> Plan {
  exchange.from_text(tab.stored(:local, "plan") else "") else panic("no plan is saved")
}
