import test_tabs { BrowserTab, css, open_tab }
import ../helpers { agree, link_to, open_family, overnights, ribbon, save_in_another_tab, wedding }
import ../rules/agreement { Agreement }
import ../rules/exchange
import ../rules/fixtures { family, march, march_holiday, moves_of, plan_of }
import ../rules/plan { Plan }
import ../rules/setup

with test_tabs

fn link_from(tab: BrowserTab) -> Text {
  tab.click("Share")
  tab.click("Copy link")
  tab.click("Close")
  copied = tab.copied() else panic("nothing was copied")
  "/#{copied.cut('#').1 else panic("the link has no plan")}"
}

test "a link carries the calendar to the other parent, and later a counter-proposal" {
  set_time_limit(2m)
  alex = open_family(proposals: [wedding()])
  sam = open_tab(link_from(alex), browser: "sam")
  expect overnights(sam) == "182 183 182 183" and ribbon(sam, 18, 22) == "aAAAb"
  expect not sam.address().contains("plan=")
  sam.click("Add make-up nights: Same days of the week")
  reply = link_from(sam)
  alex.visit(reply)
  alex.visit(reply)
  expect ribbon(alex, 11, 22) == "bBBBaaaaAAAb" and alex.count(css(".waiting li")) == 1
}

test "a link still brings a proposal after each parent has marked the same swap as agreed" {
  set_time_limit(2m)
  alex = open_family(proposals: [wedding()])
  agree(alex)
  var sams = plan_of(family(), [wedding()])
  sams.agree(wedding().id, march(2))
  _ = sams.propose(none, moves_of([1, 2], march(9), march(10), :a))
  alex.visit(link_to(sams))
  expect ribbon(alex, 8, 22) == "bBBbbbbaaaabbbb" and not alex.is_visible("Replace mine")
  expect alex.is_visible("Marked as agreed on Mon 1 Mar 2027")
}

test "a link can't change what's agreed without asking" {
  set_time_limit(2m)
  alex = open_family(proposals: [wedding()])
  sam = open_tab(link_from(alex), browser: "sam")
  agree(sam)
  reply = link_from(sam)
  alex.visit(reply)
  alex.click("Keep mine")
  expect overnights(alex) == "182 183 182 183"
  alex.visit(reply)
  alex.click("Replace mine")
  expect overnights(alex) == "179 186 179 186"
  alex.click("Undo")
  expect overnights(alex) == "182 183 182 183"
}

// A link to a calendar that isn't the one in any other test.
fn other_link() -> Text {
  var agreed = family()
  agreed.parents.b = "Jo"
  link_to(Plan { agreement: agreed, next_id: 3 })
}

test "before a link replaces the calendar, the page says that its proposals would go too" {
  set_time_limit(2m)
  tab = open_family(proposals: [wedding()])
  tab.visit(other_link())
  expect tab.has_text(css("dialog"), "the calendar that you have now, and your 1 proposal.")
}

test "every way of replacing the calendar warns of the work that would go, even on the example" {
  set_time_limit(5m)
  tab = open_tab("/")
  has_proposal = each(true, false)
  if has_proposal {
    tab.click("Add make-up nights: Few handovers")
  } else {
    tab.click("Discard proposal")
  }

  match each(0..3) {
    0 => tab.click("Set up your own")
    1 => tab.visit(other_link())
    else => open_file(tab, Plan { agreement: family(), next_id: 3 })
  }

  rest = if has_proposal { ", and your 1 proposal" } else { "" }
  expect tab.has_text(css("dialog"), "This replaces the calendar that you have now{rest}.")
}

test "a link doesn't replace a calendar that another tab has only just saved" {
  set_time_limit(2m)
  link = link_from(open_family(proposals: [wedding()]))
  sam = open_tab("/", browser: "sam")
  var own = family()
  own.holidays.push(march_holiday("Ski week", 3, 3, :always(:b)))
  save_in_another_tab(sam, plan_of(own), is_heard: false)
  sam.visit(link)
  sam.click("Keep mine")
  expect overnights(sam) == "179 186 179 186"
}

test "a backup brings a discarded proposal back, and another kind of file does no harm" {
  set_time_limit(2m)
  tab = open_family(proposals: [wedding()])
  tab.click("Share")
  tab.click("Save file")
  tab.add_file("backup.json", "application/json", tab.downloads()[0].body)
  tab.add_file("other.json", "application/json", "[]".bytes)
  tab.type(css("input[type=file]"), "other.json")
  expect tab.is_visible("That file isn't a Two Homes calendar.")
  tab.click("Discard proposal")
  tab.click("Share")
  tab.type(css("input[type=file]"), "backup.json")
  expect ribbon(tab, 18, 22) == "aAAAb"
}

test "a link that was cut short is refused, and nothing is asked" {
  set_time_limit(2m)
  tab = open_family(fixtures.weekend_family())
  link = link_from(tab)
  tab.visit(link.first_bytes(link.size - 28))
  expect tab.is_visible("That link is damaged, or was cut short.") and tab.count(css("dialog")) == 0
  expect overnights(tab) == "313 52 313 52"
}

test "the page says so when its saved calendar can't be read" {
  set_time_limit(2m)
  tab = open_family()
  tab.store(:local, "plan", "damaged")
  expect tab.has_text(css(".alert"), "couldn't be read")
}

test "a calendar app gets the agreed handovers, and not the proposed ones" {
  set_time_limit(2m)
  tab = open_family(proposals: [wedding()])
  tab.click("Share")
  tab.click("Download .ics")
  text = tab.downloads()[0].text()
  expect text.lines().count(line => line.starts_with("BEGIN:VEVENT")) == 52
  expect text.contains("DATE:20270322\r\nSUMMARY:Mia and Leo to Sam\\, at school\r\n")
  expect not text.contains("20270319")
}

test "a calendar app's handovers follow later patterns and a break's turns" {
  set_time_limit(2m)
  var agreed = fixtures.stepped_up()
  agreed.holidays.push(march_holiday("Break", 8, 5, :fixed_turns(2, :b)))
  tab = open_family(agreed)
  tab.click("Share")
  tab.click("Download .ics")
  text = tab.downloads()[0].text()
  expect text.contains("DATE:20270310\r\nSUMMARY:Mia and Leo to Alex\\, in person\r\n")
  expect text.contains("DATE:20270913\r\nSUMMARY:Mia and Leo to Sam\\, at school\r\n")
  expect not text.contains("20270917")
}

fn open_file(tab: BrowserTab, sent: Plan) {
  tab.add_file("sent.json", "application/json", exchange.to_text(sent).bytes)
  tab.click("Share")
  tab.type(css("input[type=file]"), "sent.json")
}

fn two_mias() -> Agreement {
  var agreed = family()
  agreed.children[1].name = "Mia"
  agreed
}

test "a file that gives two children one name is refused" {
  set_time_limit(2m)
  tab = open_family(proposals: [wedding()])
  before = tab.stored(:local, "plan")
  open_file(tab, Plan { agreement: two_mias(), next_id: 3 })
  expect not tab.is_visible("Replace mine") and tab.stored(:local, "plan") == before
  expect tab.has_text(css(".toast"), "“Mia” is used twice.")
}

test "no link or file brings in names that the form would refuse, even on a first visit" {
  set_time_limit(5m)
  var sent = Plan { agreement: family(), next_id: 3 }
  (blank, twice) =
    ("A name can't be blank.", " is used twice. Please give each person a different name.")
  (sam, leo, reason) = each(
    ("Sam", " ", blank),
    ("", "Leo", blank),
    ("Sam", "MIA\u{a0}", "“MIA\u{a0}”{twice}"),
    ("alex", "Leo", "“alex”{twice}"),
  )
  (sent.agreement.parents.b, sent.agreement.children[1].name) = (sam, leo)

  tab = if each(true, false) { open_family() } else { open_tab("/") }
  before = tab.stored(:local, "plan")
  if each(true, false) { open_file(tab, sent) } else { tab.visit(link_to(sent)) }
  expect not tab.is_visible("Replace mine") and tab.stored(:local, "plan") == before
  expect tab.has_text(css(".toast"), reason)
}

test "a calendar that's already saved with one name twice opens, so that it can be mended" {
  set_time_limit(2m)
  tab = open_family(two_mias())
  expect overnights(tab) == "182 183 182 183"
  link = link_to(plan_of(family(), [wedding()]))
  tab.visit(link)
  expect tab.has_text(css("dialog .alert"), "until you change a name. “Mia” is used twice.")
  tab.click("Keep mine")
  tab.click("Agreement")
  tab.type(css("article:last-of-type input.name"), "Leo")
  tab.press("enter")
  tab.visit(link)
  expect tab.is_visible("Its agreed calendar matches yours, and it has 1 new proposal.")
}

fn with_children(names: [Text]) -> Plan {
  var plan = Plan { agreement: family(), next_id: 3 }
  for name in names {
    setup.add_child(edit plan, name, family().children[0].pattern)
  }

  plan
}

test "a proposal for a child whom each parent added is taken without a question" {
  set_time_limit(2m)
  tab = open_family(with_children(["Ada", "Kit"]).agreement)
  var sams = with_children(["Kit", "Ada"])
  _ = sams.propose(none, moves_of([sams.agreement.children[3].id], march(19), march(21), :b))
  for news in ["1 new proposal", "0 new proposals"] {
    tab.visit(link_to(sams))
    expect not tab.is_visible("Replace mine")
    expect tab.is_visible("Its agreed calendar matches yours, and it has {news}.")
  }

  expect tab.count(css(".waiting li")) == 0
  expect tab.texts(css(".nights li")) == ["Fri 19 Mar to Sun 21 Mar 2027 (3 nights): Ada with Sam"]
  agree(tab)
  expect overnights(tab) == "182 183 182 183 179 186 182 183"
}

test "a link that has used up its ids doesn't cost the calendar at the next change" {
  set_time_limit(2m)
  tab = open_family()
  used_up = Plan { ..with_children(["Ada"]), next_id: 4_294_967_295 }
  if each(true, false) {
    tab.visit(link_to(used_up))
    tab.click("Replace mine")
  } else {
    // An earlier version of the page has taken it in.
    save_in_another_tab(tab, used_up)
  }

  tab.click("Agreement")
  tab.type("Another child's name", "Kit")
  tab.click("Add child")
  tab.reload()
  expect overnights(tab) == "182 183 182 183 182 183 182 183"
}
