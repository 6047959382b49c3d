import test_tabs { BrowserTab, css }
import ../helpers { day, open_family, overnights, ribbon, save_in_another_tab, wedding }
import ../rules/fixtures { family, plan_of }
import ../rules/pattern { Preset }

with test_tabs

fn click_for_mia(tab: BrowserTab, button: Str) {
  tab.click(css("article[aria-label=Mia] button", text: button))
}

// 2027 has 53 Fridays, and 52 of each other day.
test "each child has their own pattern, which can be changed a night at a time" {
  set_time_limit(2m)
  tab = open_family()
  tab.click("Agreement")
  tab.type("Mia's pattern", "Every weekend")
  expect overnights(tab) == "260 105 182 183"
  tab.click("Mia, Wed 3 Mar, with Alex")
  expect overnights(tab) == "208 157 182 183" and tab.value("Mia's pattern") == ""
  tab.type("Weeks in Mia's pattern", "3 weeks")
  expect overnights(tab) == "208 157 182 183"
  click_for_mia(tab, "Switch parents")
  tab.click("Same as Mia")
  expect overnights(tab) == "157 208 157 208" and not tab.is_visible("Same as Mia")
}

test "alternate weekends can be moved to the other week" {
  set_time_limit(2m)
  tab = open_family()
  tab.click("Agreement")
  tab.type("Mia's pattern", "Alternate weekends")
  click_for_mia(tab, "Start a week later")
  tab.click("Year")
  expect ribbon(tab, 1, 14) == "aaaaaaaaaaabba"
}

test "a name that's blank or already taken is turned down" {
  set_time_limit(2m)
  tab = open_family()
  tab.click("Agreement")
  for name in [" ", "sam"] {
    tab.type("One parent", name)
    tab.press("enter")
    expect tab.value("One parent") == "Alex"
  }

  tab.type("Another child's name", "Leo")
  tab.click("Add child")
  expect tab.count(css("article")) == 2
  tab.type("Another child's name", "Ada")
  tab.click("Add child")
  tab.type("One parent", "Jo")
  tab.type("Leo's name", "Theo")
  tab.click("Year")
  expect tab.name_of(day(1)) == "Mon 1 Mar 2027, Mia with Jo, Theo with Jo, Ada with Jo"
}

test "a child can be removed in the middle of a proposal, but not the last one" {
  set_time_limit(2m)
  tab = open_family(proposals: [wedding()])
  tab.click("Mia")
  tab.click("Agreement")
  tab.click("Remove Mia")
  expect not tab.is_visible("Remove Leo")
  tab.click("Goes to school")
  tab.click("Year")
  expect tab.texts(css(".added_handovers li")) == ["Fri 19 Mar: Leo to Sam, in person"]
}

test "a pattern that another tab has only just chosen isn't overwritten" {
  set_time_limit(2m)
  tab = open_family()
  tab.click("Agreement")
  var agreed = family()
  agreed.children[0].pattern.cycle = Preset.every_weekend.cycle()
  save_in_another_tab(tab, plan_of(agreed), is_heard: false)
  tab.click("Mia, Wed 3 Mar, with Alex")
  expect overnights(tab) == "260 105 182 183"
  expect tab.is_visible("The calendar changed in another tab. Please try again.")
}
