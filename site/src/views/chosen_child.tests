// A form is open for Leo when another tab replaces the whole calendar, and so gives out new ids.
import test_tabs { BrowserTab, css, open_tab, role }
import ../helpers { enter_pattern, link_to, open_agreement, stored_plan }
import ../rules/agreement { Agreement, Child }
import ../rules/fixtures { weekend_family }
import ../rules/plan { Plan }

with test_tabs

fn family_of(names: [Text]) -> Agreement {
  ours = weekend_family()
  Agreement {
    ..ours,
    children: List.filled_by(names.size, i => Child {
      ..ours.children[0],
      id: i + 1,
      name: names[i],
    }),
  }
}

fn enter_holiday(tab: BrowserTab, child: Str) {
  tab.click("Add holiday")
  tab.click(role(:menuitem, "Your own, or a birthday"))
  tab.type("Name", "Birthday")
  tab.type("Applies to", child)
}

fn replace_in_another_tab(names: [Text]) {
  open_tab(link_to(Plan { agreement: family_of(names), next_id: 200 })).click("Replace mine")
}

test "neither form saves Leo's pattern or holiday for a child who has taken his place" {
  set_time_limit(2m)
  tab = open_agreement(weekend_family())
  if each(true, false) {
    enter_pattern(tab, "2027-09-06", "Alternate weeks, from Monday", child: "Leo")
  } else {
    enter_holiday(tab, "Leo")
  }

  names: List<Text> = each(["Mia", "Ada"], ["Leo", "Mia", "Kit"])
  replace_in_another_tab(names)
  tab.click("Save")
  expect stored_plan(tab).agreement == family_of(names)
  expect tab.has_text(css("dialog .alert"), "Leo was removed, renamed or replaced in another tab")
  expect tab.texts(css("dialog option:checked")).any(it => it.starts_with("Leo"))
}

test "a holiday that was refused is saved once its child is chosen again" {
  set_time_limit(2m)
  tab = open_agreement(weekend_family())
  enter_holiday(tab, "Leo")
  replace_in_another_tab(["Leo", "Mia", "Kit"])
  tab.click("Save")
  child = each("Leo", "Mia")
  tab.type("Applies to", child)
  tab.click("Save")
  expect tab.texts(css(".holiday-row .badge")) == ["{child} only"]
}
