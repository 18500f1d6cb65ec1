import test_tabs { BrowserTab, css, open_tab }
import ./helpers { press_all }

with test_tabs

const notice = "Notice to Nordlys Hem"

test "rebooking and then sending the notice clears the list" {
  tab = open_tab("/disruptions")
  expect tab.texts(css("nav .count")) == ["2"]
  expect tab.value(notice).contains("The earliest that it can now arrive is 6 April 2027")
  tab.click("Rebook TERU 481220-6 on Northern Petrel 09W, then Skagen 403N")
  expect tab.value(notice)
    .contains("promised for 3 April 2027. Its new arrival date is 6 April 2027.")
  tab.click("Copy")
  expect tab.copied() == tab.value(notice)
  link = tab.attribute("Open in email", "href") else ""
  expect link.starts_with(
    "mailto:imports@nordlyshem.example?subject=Delay%20to%20S-1001&body=Dear%20Nordlys"
  )
  tab.type(notice, "Sorry, it's 6 April.")
  tab.click("Mark as sent")
  tab.reload()
  expect tab.texts(css(".remark"))
    == ["Every container makes its connections.", "No customer is waiting for news."]
  expect tab.count(css("nav .count")) == 0
  tab.click(css("summary"))
  expect tab.texts(css(".letter")) == ["Sorry, it's 6 April."]
}

test "a slower rebooking loses a second promise, and outdates an edited notice" {
  tab = open_tab("/disruptions")
  tab.type(notice, "Sorry, it's 6 April.")
  tab.click("TERU 481220-6")
  tab.click("Rebook TERU 481220-6 on Straits Voyager 05W, then Skagen 404N")
  tab.back()
  expect tab.texts(css(".notice h3")) == ["Nordlys Hem", "Vinga Cykel"]
  expect tab.value(notice) == "Sorry, it's 6 April."
  expect tab.count(css(".notice button:disabled")) == 1
  tab.click("Draft it again")
  expect tab.value(notice).contains("12 April 2027")
}

test "a notice opens in email to each of its addresses, however many it has" {
  set_time_limit(120s)
  (first, second, expected) = each(
    ("", "", ""),
    ("", "r&d@hem.example", "r%26d@hem.example"),
    ("a+b@hem.example", "r&d@hem.example", "a%2Bb@hem.example,r%26d@hem.example"),
  )
  tab = open_tab("/")
  for (shipment, address) in [("/shipments/1", first), ("/shipments/2", second)] {
    tab.visit(shipment)
    tab.click("Edit")
    tab.type("Customer", "Nordlys Hem")
    tab.type("Email for notices", address)
    tab.type("Promised by", "2027-03-20")
    tab.click("Save")
  }

  tab.visit("/disruptions")
  tab.type(notice, "Q&A: 100% #1?")
  expect tab.attribute("Open in email", "href")
    == "mailto:{expected}?subject=Delay%20to%20S-1001%2C%20S-1002&body=Q%26A%3A%20100%25%20%231%3F"
}

const rebook_for_6_april = "Rebook TERU 481220-6 on Northern Petrel 09W, then Skagen 403N"
const rebook_for_12_april = "Rebook TERU 481220-6 on Straits Voyager 05W, then Skagen 404N"

test "a notice that was copied with one date can't be marked as sent with another" {
  tab = open_tab("/disruptions")
  tab.click("Copy")
  tab.click(rebook_for_12_april)
  expect tab.value(notice) == tab.copied()
  expect tab.count(css(".notice button:disabled")) == 1
}

fn take_up_notice(tab: BrowserTab, step: Str) {
  if step == notice { tab.type(notice, "Sorry, it's 6 April.") } else { tab.click(step) }
}

test "however a notice is taken up, those words are recorded, and only while their date holds" {
  set_time_limit(120s)
  tab = open_tab("/disruptions")
  take_up_notice(tab, each("Copy", "Open in email", notice))
  words = tab.value(notice)

  rebooker = if each(true, false) { tab } else { open_tab("/disruptions") }
  rebooker.click(each(rebook_for_6_april, rebook_for_12_april))
  expect tab.is_disabled(css(".notice:first-of-type button.primary"))
  rebooker.click("Undo")
  tab.click("Mark as sent")
  tab.click(css("summary"))
  expect tab.texts(css(".letter")) == [words.replace("\n\n", " ")]
}

test "a notice that has been taken up goes out of date when its date stops being firm" {
  set_time_limit(120s)
  tab = open_tab("/disruptions")
  tab.click(rebook_for_6_april)
  take_up_notice(tab, each("Copy", "Open in email", notice))
  expect tab.is_enabled("Mark as sent")
  tab.click("Undo")
  expect tab.is_disabled("Mark as sent")
}

test "a copied notice has to be drafted again once its date is firm" {
  tab = open_tab("/disruptions")
  tab.click("Copy")
  tab.click(rebook_for_6_april)
  expect tab.is_disabled("Mark as sent")
  tab.click("Draft it again")
  expect tab.value(notice).contains("Its new arrival date is 6 April 2027.")
  tab.click("Mark as sent")
  expect tab.is_visible("No customer is waiting for news.")
}

test "an edited notice is still there after a reload" {
  tab = open_tab("/disruptions")
  tab.type(notice, "Sorry, it's 6 April.")
  tab.reload()
  expect tab.value(notice) == "Sorry, it's 6 April."
}

type Mishap = reload | close_the_tab | undo_marking_it | recase_the_name | undo_starting_empty

fn suffer(edit tab: BrowserTab, mishap: Mishap) {
  match mishap {
    :reload => tab.reload()
    :close_the_tab => {
      tab.close()
      tab = open_tab("/disruptions")
    }
    :undo_marking_it => press_all(tab, ["Mark as sent", "Undo"])
    :recase_the_name => {
      other = open_tab("/shipments/1")
      other.click("Edit")
      other.type("Customer", "NORDLYS HEM")
      other.click("Save")
    }
    :undo_starting_empty => {
      other = open_tab("/setup")
      press_all(other, ["Start empty", "Replace", "Undo"])
    }
  }
}

test "an operator's words stay for as long as their notice is still to send" {
  set_time_limit(120s)
  var tab = open_tab("/disruptions")
  tab.type(notice, "Sorry, it's 6 April.")
  suffer(edit tab, Mishap.all[each(0..Mishap.all.size)])
  expect tab.value(css("textarea")) == "Sorry, it's 6 April."

  // The next notice starts afresh.
  tab.click("Mark as sent")
  tab.click(rebook_for_12_april)
  expect tab.value(css(".notice:first-of-type textarea")).contains("is 12 April 2027.")
}

fn move_feeder(tab: BrowserTab, arrival: Str) {
  tab.visit("/sailings/2")
  tab.type("Arrival date", arrival)
  tab.click("Save changes")
  tab.visit("/disruptions")
}

test "a customer hears that their shipment is back on time, and again if it's then late" {
  tab = open_tab("/disruptions")
  tab.click("Mark as sent")
  move_feeder(tab, "2027-03-02")
  expect tab.texts(css(".notice h3")) == ["Nordlys Hem"]
  for words in ["S-1001", "is back on time", "Its arrival date is 1 April 2027."] {
    expect tab.value(notice).contains(words)
  }

  tab.click("Mark as sent")
  expect tab.is_visible("No customer is waiting for news.")
  move_feeder(tab, "2027-03-04")
  expect tab.value(notice).contains("The earliest that it can now arrive is 6 April 2027")
}

test "a date that we had yet to confirm is confirmed, once" {
  tab = open_tab("/disruptions")
  tab.click("Mark as sent")
  tab.click(rebook_for_6_april)
  expect tab.texts(css(".notice h3")) == ["Nordlys Hem"]
  expect tab.value(notice).contains("We can now confirm its arrival date of 6 April 2027.")
  tab.click("Mark as sent")
  expect tab.is_visible("No customer is waiting for news.")
  tab.reload()
  expect tab.is_visible("No customer is waiting for news.")
}
