// A form or a drag is for one child, when another tab or Undo changes who the children are.
import test_tabs { BrowserTab, css, open_tab }
import ../helpers {
  add_holiday, day, enter_pattern, link_to, open_agreement, ribbon, save_in_another_tab,
  stored_plan,
}
import ../rules/agreement { Agreement, Child }
import ../rules/exchange
import ../rules/fixtures { in_2027, march_holiday, plan_of, weekend_family }
import ../rules/holiday { Holiday }
import ../rules/plan

with test_tabs

fn family_of(names: [Text]) -> Agreement {
  ours = weekend_family()
  Agreement {
    ..ours,
    children: List.filled_by(names.size, i => Child {
      ..ours.children[0],
      id: i + 1,
      name: names[i],
    }),
  }
}

fn enter_holiday(tab: BrowserTab, child: Str) {
  add_holiday(tab)
  tab.type("Name", "Birthday")
  tab.type("Applies to", child)
}

fn replace_in_another_tab(names: [Text]) {
  open_tab(link_to(plan_of(family_of(names)))).click("Replace mine")
}

test "neither form saves Leo's pattern or holiday for a child who has taken his place" {
  set_time_limit(2m)
  tab = open_agreement(weekend_family())
  if each(true, false) {
    enter_pattern(tab, "2027-09-06", "Alternate weeks, from Monday", child: "Leo")
  } else {
    enter_holiday(tab, "Leo")
  }

  names: List<Text> = each(["Mia", "Ada"], ["Leo", "Mia", "Kit"])
  replace_in_another_tab(names)
  tab.click("Save")
  expect stored_plan(tab).agreement == family_of(names)
  expect tab.has_text(css("dialog .alert"), "Leo was removed, renamed or replaced in another tab")
  expect tab.texts(css("dialog option:checked")).any(it => it.starts_with("Leo"))
}

test "a holiday that was refused is saved once its child is chosen again" {
  set_time_limit(2m)
  tab = open_agreement(weekend_family())
  enter_holiday(tab, "Leo")
  replace_in_another_tab(["Leo", "Mia", "Kit"])
  tab.click("Save")
  child = each("Leo", "Mia")
  tab.type("Applies to", child)
  tab.click("Save")
  expect tab.texts(css(".holiday-row .badge")) == ["{child} only"]
}

// Each child has a later pattern and a holiday of their own. They're all alike, so that only the
// names can tell two such families apart.
fn alike(names: [Text]) -> Agreement {
  var agreed = family_of(names)
  for edit child in agreed.children { child.later[in_2027(9, 6)] = child.pattern }

  camp = march_holiday("Camp", 10, 2, :always(:b))
  agreed.holidays = agreed.children.map(it => Holiday { ..camp, id: 100 + it.id, only: it.id })
  agreed
}

type Form = new_pattern | edited_pattern | new_holiday | edited_holiday | day_card

// Fills it in for Leo, and returns the button that saves it.
fn fill_in(tab: BrowserTab, form: Form) -> Str {
  match form {
    :new_pattern => enter_pattern(tab, "2027-06-07", "Every weekend", child: "Leo")
    :edited_pattern => {
      tab.click("Edit Leo's pattern from Mon 6 Sep 2027")
      tab.type("Later pattern", "Every weekend")
    }
    :new_holiday => enter_holiday(tab, "Leo")
    :edited_holiday => {
      tab.click(test_tabs.in_row("Leo only", "Edit Camp"))
      tab.type("Nights", "5")
    }
    :day_card => {
      for target in ["Month", "Leo", day(2)] { tab.click(target) }
      return "Propose"
    }
  }

  "Save"
}

// The children for whom anything has been saved since the calendar was `was`.
fn saved_for(tab: BrowserTab, was: Agreement) -> List<Text> {
  now = stored_plan(tab)
  was.children
    .filter(child => {
      own = [was, now.agreement].map(
        it => it.holidays.filter(h => (h.only else child.id) == child.id)
      )
      not now.agreement.children.has(child)
        or own[0] != own[1]
        or now.proposals.any(it => it.moves.any((key, _) => key.0 == child.id))
    })
    .map(child => child.name)
}

test "whichever form it is and whoever the children become, it saves for Leo or says why not" {
  set_time_limit(2m)
  tab = open_agreement(alike(["Mia", "Leo"]))
  button = fill_in(tab, Form.all[each(0..Form.all.size)])
  names: List<Text> = each(["Mia", "Ada"], ["Leo", "Mia"], ["Mia"], ["Mia", "Leo", "Kit"])
  save_in_another_tab(tab, plan_of(alike(names)), is_heard: each(true, false))
  tab.click(button)

  is_in_place = names.get(1) == "Leo"
  expect saved_for(tab, alike(names)) == if is_in_place { ["Leo"] } else { [] }
  expect tab.count(css("dialog .alert.danger, .toast")) == if is_in_place { 0 } else { 1 }
}

test "once Leo has gone, a drag that was for him moves no nights until someone is chosen" {
  set_time_limit(2m)
  tab = open_agreement(weekend_family())
  for target in ["Month", "Leo"] { tab.click(target) }

  names: List<Text> = each(["Mia", "Ada"], ["Mia"])
  replace_in_another_tab(names)
  tab.drag(day(2), day(3))
  expect saved_for(tab, family_of(names)).is_empty()
  expect tab.count(css(".how [aria-pressed=true]")) == 0 and tab.has_text(css(".toast"), "Leo")
  tab.click("Mia")
  tab.drag(day(2), day(3))
  expect saved_for(tab, family_of(names)) == ["Mia"]
}

test "the child whom a drag is for stays chosen when they're renamed here, until they're removed" {
  set_time_limit(2m)
  tab = helpers.open_family()
  for target in ["Month", "Leo", "Agreement"] { tab.click(target) }

  tab.type("Another child's name", "Kit")
  tab.click("Add child")
  tab.type("Leo's name", "Theo")
  tab.click("Month")
  expect tab.texts(css(".how [aria-pressed=true]")) == ["Theo"]
  for target in ["Agreement", "Remove Theo", "Month"] { tab.click(target) }

  expect tab.texts(css(".how [aria-pressed=true]")) == ["All children"]
}

test "“Remove Leo” doesn't remove a child who has only just taken his place" {
  set_time_limit(2m)
  tab = open_agreement(weekend_family())
  save_in_another_tab(tab, plan_of(family_of(["Mia", "Ada"])), is_heard: false)
  tab.click("Remove Leo")
  expect saved_for(tab, family_of(["Mia", "Ada"])).is_empty()
  expect tab.is_visible("The calendar changed in another tab. Please try again.")
}

const choose_again =
  "The children have changed since you chose Kit. Please choose whose nights to move."

fn choose_kit() -> BrowserTab {
  tab = open_agreement(weekend_family())
  tab.type("Another child's name", "Kit")
  for target in ["Add child", "Month", "Kit"] { tab.click(target) }

  tab
}

test "a child whom Undo takes away gets no drag, and is chosen again after Redo" {
  set_time_limit(2m)
  tab = choose_kit()
  tab.click("Undo")
  tab.drag(day(2), day(3))
  expect stored_plan(tab).proposals.is_empty() and tab.is_visible(choose_again)
  expect tab.count(css(".how [aria-pressed=true]")) == 0
  tab.click("Redo")
  expect tab.texts(css(".how [aria-pressed=true]")) == ["Kit"]
  tab.drag(day(2), day(3))
  expect tab.texts(css(".nights li")) == ["Tue 2 Mar to Wed 3 Mar 2027 (2 nights): Kit with Sam"]
}

test "a day's form still names a child who has gone, and proposes nothing" {
  set_time_limit(2m)
  tab = choose_kit()
  for target in ["Undo", day(5)] { tab.click(target) }

  expect tab.name_of(css("#swap-nights")) == "Nights with Alex for Kit, from this one"
  tab.click("Propose")
  expect stored_plan(tab).proposals.is_empty() and tab.is_visible(choose_again)
}

test "nor does it propose for the others, if another tab has only just brought that child back" {
  set_time_limit(2m)
  tab = choose_kit()
  with_kit = stored_plan(tab)
  for target in ["Undo", day(2)] { tab.click(target) }

  save_in_another_tab(tab, with_kit, is_heard: false)
  tab.click("Propose")
  expect stored_plan(tab).proposals.is_empty() and tab.is_visible(choose_again)
}

test "a drag whose child goes midway is still drawn, and proposes nothing" {
  set_time_limit(2m)
  tab = choose_kit()
  tab.hover(day(2))
  tab.pointer_down()
  tab.point_at(day(4), 10.0, 10.0)
  save_in_another_tab(tab, plan_of(weekend_family()))
  expect tab.is_visible("3 nights with Sam") and ribbon(tab, 1, 5) == "aAAAb"
  tab.pointer_up()
  expect stored_plan(tab).proposals.is_empty() and tab.is_visible(choose_again)
}

fn rename_leo_in_another_tab(name: Str) {
  other = open_tab("/")
  other.click("Agreement")
  other.type("Leo's name", name)
  other.press("enter")
}

test "a form for Leo is refused once another tab has renamed him Theo" {
  set_time_limit(2m)
  tab = open_agreement(weekend_family())
  (form, advice) = each(
    (Form.new_holiday, "Choose whom this applies to."),
    (Form.new_pattern, "Cancel to see how things stand now."),
  )
  button = fill_in(tab, form)
  rename_leo_in_another_tab("Theo")
  tab.click(button)
  expect stored_plan(tab).agreement == family_of(["Mia", "Theo"])
  expect tab.texts(css("dialog .alert"))
    == ["Leo was removed, renamed or replaced in another tab, so this can't be saved. {advice}"]
}

test "a holiday for Leo is saved once another tab has renamed him LEO" {
  set_time_limit(2m)
  tab = open_agreement(weekend_family())
  enter_holiday(tab, "Leo")
  rename_leo_in_another_tab("LEO")
  tab.click("Save")
  expect tab.texts(css(".holiday-row .badge")) == ["LEO only"]
}

test "so is a later pattern, for him alone" {
  set_time_limit(2m)
  tab = open_agreement(weekend_family())
  enter_pattern(tab, "2027-09-06", "Alternate weeks, from Monday", child: "Leo")
  rename_leo_in_another_tab("LEO")
  tab.click("Save")
  expect stored_plan(tab).agreement.children.map(it => it.later.keys()) == [[], [in_2027(9, 6)]]
}

test "a day's form for Leo takes his new capitals" {
  set_time_limit(2m)
  tab = open_agreement(weekend_family())
  _ = fill_in(tab, :day_card)
  rename_leo_in_another_tab("LEO")
  expect tab.name_of(css("#swap-nights")) == "Nights with Sam for LEO, from this one"
}

test "a form that's opened straight after a rename here is for that child" {
  set_time_limit(2m)
  tab = open_agreement(alike(["Mia", "Leo"]))
  tab.type("Leo's name", "Theo")
  if each(true, false) {
    tab.click(css("article:last-of-type .later button:first-of-type"))
    tab.type("Later pattern", "Every weekend")
  } else {
    tab.click(css("li:last-child .holiday-row button:first-of-type"))
    tab.type("Nights", "5")
  }

  tab.click("Save")
  expect saved_for(tab, alike(["Mia", "Theo"])) == ["Theo"]
}

test "a hand-edited holiday for a child who isn't there is saved only once someone is chosen" {
  set_time_limit(2m)
  camp = Holiday { ..march_holiday("Camp", 10, 2, :always(:b)), only: 7 }
  tab = open_agreement(Agreement { ..weekend_family(), holidays: [camp] })
  tab.click("Edit Camp")
  expect tab.value("Applies to") == "" and not tab.has_text(css("dialog"), "choose again")
  tab.click("Save")
  expect tab.has_text(css("dialog .alert"), "That child was removed, renamed or replaced")
  tab.type("Applies to", "Mia")
  tab.click("Save")
  expect stored_plan(tab).agreement.holidays == [Holiday { ..camp, only: 1 }]
}
