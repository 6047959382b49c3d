// What the page tests share. Their clock starts on Monday 1 March 2027.
import json
import test_tabs { BrowserTab, css, open_blank_tab }
import ./rules/agreement { Agreement }
import ./rules/exchange
import ./rules/fixtures { family, march, moves_of, plan_of }
import ./rules/plan { Plan, Proposal }

pub fn open_family(
  agreed: Agreement = family(),
  proposals: List<Proposal> = [],
  on_phone: Bool = false,
) -> BrowserTab {
  tab = open_blank_tab()
  if on_phone {
    tab.add_touch_screen()
    tab.resize(320, 700)
  }

  tab.store(:local, "plan", json.encode(plan_of(agreed, proposals)))
  tab.visit("/")
  tab
}

// Another tab saves this plan, and the news hasn't yet reached `tab`.
pub fn change_unheard(tab: BrowserTab, agreed: Agreement, proposals: List<Proposal>) {
  changed = plan_of(agreed, proposals)
  tab.store(:local, "plan", json.encode(changed), is_heard: false)
}

pub fn link_to(sent: Plan) -> Text { "/#plan={exchange.to_link_code(sent)}" }

// A day of March 2027 on the calendar.
pub fn day(number: Int) -> Text { css("#night-{march(number)}") }

// The color of the first child's ribbon on each of these days. A capital is a proposed change.
pub fn ribbon(tab: BrowserTab, first: Int, last: Int) -> Text {
  var letters = ""
  for number in first..=last {
    classes = tab.attribute(css("#night-{march(number)} :nth-child(1 of .ribbon)"), "class") else ""
    letter = if classes.contains("home-a") { "a" } else { "b" }
    letters.add(if classes.contains("proposed") { letter.upper_ascii() } else { letter })
  }

  letters
}

// Both children would spend Alex's weekend of 19 to 21 March with Sam.
pub fn wedding() -> Proposal {
  Proposal { id: 50, title: "Wedding", moves: moves_of([1, 2], march(19), march(21), :b) }
}

pub fn agree(tab: BrowserTab) {
  tab.click("Mark as agreed")
  tab.click("Yes, it's agreed")
}

// Each child's agreed nights with Alex, and then with Sam.
pub fn overnights(tab: BrowserTab) -> Text { tab.texts(css(".overnights strong")).join(" ") }

// Fills in the form for a later pattern, under Agreement, and leaves it open.
pub fn enter_pattern(tab: BrowserTab, first: Str, preset: Str, child: Str = "All children") {
  tab.click("Add a later pattern")
  tab.type("First night", first)
  tab.type("Applies to", child)
  tab.type("Later pattern", preset)
}

pub fn open_agreement(agreed: Agreement, proposals: List<Proposal> = []) -> BrowserTab {
  tab = open_family(agreed, proposals)
  tab.click("Agreement")
  tab
}

pub fn stored_plan(tab: BrowserTab) -> Plan {
  exchange.from_text(tab.stored(:local, "plan") else "") else panic("no plan is saved")
}
