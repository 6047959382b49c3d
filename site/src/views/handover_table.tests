import test_tabs { css, role }
import ../helpers { agree, open_family, wedding }
import ../rules/fixtures { family, march_holiday }

with test_tabs

test "the coming handovers are listed, and a proposal's join them only when it's agreed" {
  set_time_limit(2m)
  var agreed = family()
  agreed.holidays.push(march_holiday("Teachers' day", 8, 1, :as_usual))
  tab = open_family(agreed, [wedding()])
  tab.click(role(:tab, "Handovers"))
  expect tab.texts(css("tbody tr"))[..4] == [
    "Mon 1 Mar 2027 Mia and Leo Sam Alex at school",
    "Mon 8 Mar 2027 Mia and Leo Alex Sam in person",
    "Mon 15 Mar 2027 Mia and Leo Sam Alex at school",
    "Mon 22 Mar 2027 Mia and Leo Alex Sam at school",
  ]
  agree(tab)
  expect tab.texts(css("tbody tr"))[3] == "Fri 19 Mar 2027 Mia and Leo Alex Sam at school"
  tab.click("Include past ones")
  expect tab.texts(css("tbody tr"))[0] == "Mon 4 Jan 2027 Mia and Leo Sam Alex at school"
}
