import test_tabs { css, open_tab }
import ../helpers { day, overnights }

with test_tabs

test "a family replaces the example, once its form is complete" {
  set_time_limit(2m)
  tab = open_tab("/")
  tab.click("Set up your own")
  expect not tab.has_text(css("dialog"), "This replaces")
  tab.type("Your name", "Priya")
  tab.click("Create calendar")
  expect tab.is_visible("A name can't be blank.")
  tab.type("The other parent's name", "Tom")
  tab.type("Children, with commas between", " , ")
  expect tab.is_visible("Name at least one child.")
  tab.type("Children, with commas between", "Ada, ada")
  expect tab.has_text(css("dialog"), "is used twice")
  tab.type("Children, with commas between", "Ada,")
  tab.type("Regular pattern", "Every weekend")
  tab.click("Create calendar")
  tab.reload()
  expect overnights(tab) == "260 105" and not tab.is_visible("Set up your own")
  expect tab.name_of(day(5)) == "Fri 5 Mar 2027, Ada with Tom"
  expect tab.count(css(".day.holiday")) == 0 and tab.is_visible("Try a swap")
}
