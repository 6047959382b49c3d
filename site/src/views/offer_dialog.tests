import test_tabs { BrowserTab, css }
import ../helpers { link_to, open_family, overnights, ribbon, wedding }
import ../rules/agreement { Agreement }
import ../rules/common_holidays { Common }
import ../rules/fixtures { family, march }
import ../rules/holiday { Holiday, Sharing }
import ../rules/plan { Plan }

with test_tabs

// Alex has it in 2027, unless it's shared another way.
fn with_christmas(sharing: Sharing = :alternate(:b)) -> Agreement {
  Agreement { ..family(), holidays: [Holiday { ..Common.christmas.holiday(), id: 9, sharing }] }
}

fn link_with_wedding_agreed(agreed: Agreement) -> Text {
  var plan = Plan { agreement: agreed, proposals: [wedding()], next_id: 200 }
  plan.agree(wedding().id, march(1))
  link_to(plan)
}

// Each is its topic, how it stands in mine, and how it stands in theirs.
fn differences(tab: BrowserTab) -> List<Text> {
  tab.texts(css(".differences :is(h4, dd)")).chunks(3).map(it => it.join(" | "))
}

const wedding_row =
  "Swapped nights for Mia and Leo, Fri 19 Mar to Sun 21 Mar 2027 | Not swapped | With Sam"

test "a changed holiday is listed beside the swap that was expected" {
  set_time_limit(2m)
  tab = open_family(with_christmas(), [wedding()])
  tab.visit(link_with_wedding_agreed(with_christmas(:always(:b))))
  expect differences(tab) == [
    "Christmas: sharing | Alternates by year, with Alex in 2027 | With Sam every year",
    wedding_row,
  ]
  tab.click("Keep mine")
  expect overnights(tab) == "182 183 182 183" and ribbon(tab, 18, 22) == "aAAAb"
}
