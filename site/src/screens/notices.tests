// The notices on the Disruptions screen, and what becomes of them as the register changes.
import test_tabs { BrowserTab, css, in_row, open_tab, wait }
import ./helpers { go_to_disruptions, open_later, press_all, type_all }

with test_tabs

const nordlys = "Notice to Nordlys Hem"
const rebook_for_6_april = "Rebook TERU 481220-6 on Northern Petrel 09W, then Skagen 403N"
const rebook_for_12_april = "Rebook TERU 481220-6 on Straits Voyager 05W, then Skagen 404N"

fn edit_shipment(tab: BrowserTab, number: Int, field: Str, entry: Str) {
  tab.visit("/shipments/{number}")
  tab.click("Edit")
  tab.type(field, entry)
  tab.click("Save")
  go_to_disruptions(tab)
}

fn has_draft(tab: BrowserTab, customer: Str) -> Bool {
  expect tab.is_visible("Notices to send")
  tab.texts(css(".notice h3")).has(customer)
}

fn subject_for(tab: BrowserTab, customer: Str) -> Text {
  tab.texts(in_row(customer, css("header .muted")))[0].cut_text(" · ").0
}

fn is_held(tab: BrowserTab, customer: Str) -> Bool {
  is_warned = tab.count(in_row(customer, css(".alert"))) == 1
  expect tab.is_disabled(in_row(customer, "Mark as sent")) == is_warned
  is_warned
}

// Sending a notice.

test "rebooking and then sending the notice clears the list" {
  tab = open_tab("/disruptions")
  expect tab.texts(css("nav .count")) == ["2"]
  expect tab.value(nordlys).contains("The earliest that it can now arrive is 6 April 2027")
  tab.click(rebook_for_6_april)
  expect tab.value(nordlys)
    .contains("promised for 3 April 2027. Its new arrival date is 6 April 2027.")
  tab.click("Copy")
  expect tab.copied() == tab.value(nordlys)
  link = tab.attribute("Open in email", "href") else ""
  expect link.starts_with(
    "mailto:imports@nordlyshem.example?subject=Delay%20to%20S-1001&body=Dear%20Nordlys"
  )
  tab.type(nordlys, "Sorry, it's 6 April.")
  tab.click("Mark as sent")
  tab.reload()
  expect tab.texts(css(".remark"))
    == ["Every container makes its connections.", "No customer is waiting for news."]
  expect tab.count(css("nav .count")) == 0
  tab.click(css("summary"))
  expect tab.texts(css(".letter")) == ["Sorry, it's 6 April."]
}

test "a blank notice can't be marked as sent, and those that are sent are listed newest first" {
  tab = open_later(0s, "/disruptions")
  tab.type(nordlys, "   ")
  expect tab.count(css(".notice .alert")) == 0 and tab.is_disabled("Mark as sent")
  tab.type(nordlys, "First")
  tab.click("Mark as sent")
  wait(5m)
  press_all(tab, [rebook_for_6_april, "Mark as sent"])
  expect tab.texts(css("summary"))
    == ["Nordlys Hem · Mon 1 Mar, 09:05", "Nordlys Hem · Mon 1 Mar, 09:00"]
}

test "a notice opens in email to each of its addresses, however many it has" {
  set_time_limit(120s)
  (first, second, expected) = each(
    ("", "", ""),
    ("", "r&d@hem.example", "r%26d@hem.example"),
    ("a+b@hem.example", "r&d@hem.example", "a%2Bb@hem.example,r%26d@hem.example"),
  )
  tab = open_tab("/")
  for (shipment, address) in [("/shipments/1", first), ("/shipments/2", second)] {
    tab.visit(shipment)
    tab.click("Edit")
    tab.type("Customer", "Nordlys Hem")
    tab.type("Email for notices", address)
    tab.type("Promised by", "2027-03-20")
    tab.click("Save")
  }

  tab.visit("/disruptions")
  tab.type(nordlys, "Q&A: 100% #1?")
  expect tab.attribute("Open in email", "href")
    == "mailto:{expected}?subject=Delay%20to%20S-1001%2C%20S-1002&body=Q%26A%3A%20100%25%20%231%3F"
}

// Who gets a draft.

test "a second lost promise gets a notice of its own, though there's still no date" {
  set_time_limit(120s)
  tab = open_tab("/")
  edit_shipment(tab, 5, "Ready date", "2027-03-20")
  tab.click(in_row("Van Oord Tea", "Mark as sent"))
  press_all(tab, ["Sailings", "New sailing"])
  type_all(tab, [
    ("Vessel and voyage number", "Swift 1W"),
    ("From", "Shanghai"),
    ("To", "Rotterdam"),
    ("Departure date", "2027-03-25"),
    ("Arrival date", "2027-04-25"),
  ])
  tab.click("Save")
  edit_shipment(tab, 4, "Promised by", "2027-04-30")
  expect not has_draft(tab, "Van Oord Tea")
  tab.visit("/shipments/4")
  expect tab.texts(css(".facts .badge")) == ["At risk"]

  press_all(tab, ["Sailings", "Swift 1W", "Canceled", "Save changes"])
  expect has_draft(tab, "Van Oord Tea") and subject_for(tab, "Van Oord Tea") == "Delay to S-1004"
  expect tab.value("Notice to Van Oord Tea")
    .contains("was promised for 30 April 2027. We don't have a new date yet")
  tab.click(in_row("Van Oord Tea", "Mark as sent"))
  expect not has_draft(tab, "Van Oord Tea")
  tab.reload()
  expect not has_draft(tab, "Van Oord Tea")
}

test "a second promise that's lost as its day passes gets a notice too" {
  var tab = open_tab("/")
  edit_shipment(tab, 10, "Ready date", "2027-03-20")
  tab.click(in_row("Brabant Toys", "Mark as sent"))
  edit_shipment(tab, 10, "Promised by", "2027-04-30")

  // These reach 30 April and then 1 May.
  for (days, is_owed) in [(60, false), (1, true)] {
    tab.close()
    wait(days * 24h)
    tab = open_tab("/disruptions")
    expect has_draft(tab, "Brabant Toys") == is_owed
  }
}

test "a notice only stands for the promise that it named, though the arrival is the same" {
  tab = open_tab("/disruptions")
  tab.click(rebook_for_6_april)
  tab.click("Mark as sent")
  edit_shipment(tab, 1, "Promised by", "2027-04-05")
  expect has_draft(tab, "Nordlys Hem") and subject_for(tab, "Nordlys Hem") == "Delay to S-1001"
  expect tab.value(nordlys)
    .contains("was promised for 5 April 2027. Its new arrival date is 6 April 2027.")
  for promised in ["2027-04-03", "2027-04-10"] {
    edit_shipment(tab, 1, "Promised by", promised)
    expect not has_draft(tab, "Nordlys Hem")
  }
}

fn move_feeder(tab: BrowserTab, arrival: Str) {
  tab.visit("/sailings/2")
  tab.type("Arrival date", arrival)
  tab.click("Save changes")
  tab.visit("/disruptions")
}

test "a customer hears that their shipment is back on time, and again if it's then late" {
  tab = open_tab("/disruptions")
  tab.click("Mark as sent")
  move_feeder(tab, "2027-03-02")
  expect tab.texts(css(".notice h3")) == ["Nordlys Hem"]
  for words in ["S-1001", "is back on time", "Its arrival date is 1 April 2027."] {
    expect tab.value(nordlys).contains(words)
  }

  tab.click("Mark as sent")
  expect tab.is_visible("No customer is waiting for news.")
  move_feeder(tab, "2027-03-04")
  expect tab.value(nordlys).contains("The earliest that it can now arrive is 6 April 2027")
}

test "a date that we had yet to confirm is confirmed, once" {
  tab = open_tab("/disruptions")
  tab.click("Mark as sent")
  tab.click(rebook_for_6_april)
  expect tab.texts(css(".notice h3")) == ["Nordlys Hem"]
  expect tab.value(nordlys).contains("We can now confirm its arrival date of 6 April 2027.")
  tab.click("Mark as sent")
  expect tab.is_visible("No customer is waiting for news.")
  tab.reload()
  expect tab.is_visible("No customer is waiting for news.")
}

// When a notice that has been edited, copied or opened is held as out of date.

test "a slower rebooking loses a second promise, and outdates an edited notice" {
  tab = open_tab("/disruptions")
  tab.type(nordlys, "Sorry, it's 6 April.")
  tab.click("TERU 481220-6")
  tab.click(rebook_for_12_april)
  tab.back()
  expect tab.texts(css(".notice h3")) == ["Nordlys Hem", "Vinga Cykel"]
  expect tab.value(nordlys) == "Sorry, it's 6 April."
  expect tab.count(css(".notice button:disabled")) == 1
  tab.click("Draft it again")
  expect tab.value(nordlys).contains("12 April 2027")
}

test "a notice that was copied with one date can't be marked as sent with another" {
  tab = open_tab("/disruptions")
  tab.click("Copy")
  tab.click(rebook_for_12_april)
  expect tab.value(nordlys) == tab.copied()
  expect tab.count(css(".notice button:disabled")) == 1
}

fn take_up_notice(tab: BrowserTab, step: Str) {
  if step == nordlys { tab.type(nordlys, "Sorry, it's 6 April.") } else { tab.click(step) }
}

test "however a notice is taken up, those words are recorded, and only while their date holds" {
  set_time_limit(120s)
  tab = open_tab("/disruptions")
  take_up_notice(tab, each("Copy", "Open in email", nordlys))
  words = tab.value(nordlys)

  rebooker = if each(true, false) { tab } else { open_tab("/disruptions") }
  rebooker.click(each(rebook_for_6_april, rebook_for_12_april))
  expect tab.is_disabled(css(".notice:first-of-type button.primary"))
  rebooker.click("Undo")
  tab.click("Mark as sent")
  tab.click(css("summary"))
  expect tab.texts(css(".letter")) == [words.replace("\n\n", " ")]
}

test "a notice that has been taken up goes out of date when its date stops being firm" {
  set_time_limit(120s)
  tab = open_tab("/disruptions")
  tab.click(rebook_for_6_april)
  take_up_notice(tab, each("Copy", "Open in email", nordlys))
  expect tab.is_enabled("Mark as sent")
  tab.click("Undo")
  expect tab.is_disabled("Mark as sent")
}

test "a copied notice has to be drafted again once its date is firm" {
  tab = open_tab("/disruptions")
  tab.click("Copy")
  tab.click(rebook_for_6_april)
  expect tab.is_disabled("Mark as sent")
  tab.click("Draft it again")
  expect tab.value(nordlys).contains("Its new arrival date is 6 April 2027.")
  tab.click("Mark as sent")
  expect tab.is_visible("No customer is waiting for news.")
}

test "a copied notice is held once its shipment has another promise, until it's drafted again" {
  tab = open_tab("/disruptions")
  tab.click("Copy")
  copied = tab.copied()
  edit_shipment(tab, 1, "Promised by", "2027-03-30")
  expect tab.value(nordlys) == copied and is_held(tab, "Nordlys Hem")
  tab.click("Draft it again")
  expect tab.value(nordlys).contains("was promised for 30 March 2027")
  tab.click("Mark as sent")
  expect not has_draft(tab, "Nordlys Hem")
}

test "a copied notice is held once its shipment has another destination" {
  tab = open_tab("/")
  edit_shipment(tab, 10, "Ready date", "2027-03-20")
  tab.click(in_row("Brabant Toys", "Copy"))
  edit_shipment(tab, 10, "To", "Gothenburg")
  expect tab.value("Notice to Brabant Toys").contains("from Shanghai to Rotterdam")
  expect is_held(tab, "Brabant Toys")
}

test "a copied notice is held for just as long as another shipment is in its draft" {
  tab = open_later(0s, "/disruptions")
  tab.click("Copy")
  edit_shipment(tab, 2, "Customer", "Nordlys Hem")
  expect not is_held(tab, "Nordlys Hem")
  edit_shipment(tab, 2, "Promised by", "2027-04-05")
  expect subject_for(tab, "Nordlys Hem") == "Delay to S-1001, S-1002"
  expect is_held(tab, "Nordlys Hem")
  edit_shipment(tab, 2, "Promised by", "2027-04-08")
  expect not is_held(tab, "Nordlys Hem")
}

test "removing another customer's shipment leaves an edited notice ready to mark as sent" {
  set_time_limit(120s)
  tab = open_tab("/")
  edit_shipment(tab, 12, "Customer", "Bondi Roasters")
  tab.visit("/sailings/6")
  tab.type("Days of delay", "3")
  tab.click("Save changes")
  expect subject_for(tab, "Bondi Roasters") == "Delay to S-1007, S-1012"
  tab.type("Notice to Bondi Roasters", "My own words")
  tab.visit("/shipments/4")
  press_all(tab, ["Remove", "Remove it"])
  go_to_disruptions(tab)

  expect tab.value("Notice to Bondi Roasters") == "My own words"
  expect not is_held(tab, "Bondi Roasters")
  tab.click(in_row("Bondi Roasters", "Mark as sent"))
  expect not has_draft(tab, "Bondi Roasters")
  tab.click(css("summary"))
  expect tab.texts(css(".letter")) == ["My own words"]
}

test "a notice that an older page kept is ready, until its promise isn't the one that it gives" {
  set_time_limit(120s)
  (words, is_stale) = each(
    ("Sorry, it's 6 April.", false),
    ("Shipment S-1001, from Shanghai to Gothenburg, was promised for 3 April 2027.", false),
    ("Shipment S-1001, from Shanghai to Gothenburg, was promised for 2 April 2027.", true),
  )
  tab = open_tab("/disruptions")
  older = `{"nordlys hem":{"body":"WORDS","news":[{"shipment":1,"arrival":"2027-04-06","kind":"estimate"}]}}`
  tab.store(:unsent, "letters", older.replace("WORDS", words))
  tab.reload()
  expect tab.value(nordlys) == words and is_held(tab, "Nordlys Hem") == is_stale
  edit_shipment(tab, 1, "Promised by", "2027-03-30")
  tab.reload()
  expect tab.value(nordlys) == words and is_held(tab, "Nordlys Hem")
}

// How long the operator's words are kept.

test "an edited notice is still there after a reload" {
  tab = open_tab("/disruptions")
  tab.type(nordlys, "Sorry, it's 6 April.")
  tab.reload()
  expect tab.value(nordlys) == "Sorry, it's 6 April."
}

type Mishap = reload | close_the_tab | undo_marking_it | recase_the_name | undo_starting_empty

fn suffer(edit tab: BrowserTab, mishap: Mishap) {
  match mishap {
    :reload => tab.reload()
    :close_the_tab => {
      tab.close()
      tab = open_tab("/disruptions")
    }
    :undo_marking_it => press_all(tab, ["Mark as sent", "Undo"])
    :recase_the_name => {
      other = open_tab("/shipments/1")
      other.click("Edit")
      other.type("Customer", "NORDLYS HEM")
      other.click("Save")
    }
    :undo_starting_empty => {
      other = open_tab("/setup")
      press_all(other, ["Start empty", "Replace", "Undo"])
    }
  }
}

test "an operator's words stay for as long as their notice is still to send" {
  set_time_limit(120s)
  var tab = open_tab("/disruptions")
  tab.type(nordlys, "Sorry, it's 6 April.")
  suffer(edit tab, Mishap.all[each(0..Mishap.all.size)])
  expect tab.value(css("textarea")) == "Sorry, it's 6 April."

  // The next notice starts afresh.
  tab.click("Mark as sent")
  tab.click(rebook_for_12_april)
  expect tab.value(css(".notice:first-of-type textarea")).contains("is 12 April 2027.")
}

fn download_copy(tab: BrowserTab) {
  press_all(tab, ["Setup", "Download a copy"])
  tab.add_file("copy.json", "application/json", tab.downloads()[0].body)
  go_to_disruptions(tab)
}

// `way` is the label of a button in Setup.
fn replace_register(tab: BrowserTab, way: Str) {
  tab.click("Setup")
  if way == "Open a copy" { tab.type(css("input[type=file]"), "copy.json") } else { tab.click(way) }
  tab.click("Replace")
  go_to_disruptions(tab)
}

test "a copy opens with fresh drafts, and Undo brings my words back" {
  tab = open_tab("/disruptions")
  fresh = tab.value(nordlys)
  expect fresh.starts_with("Dear Nordlys Hem,")
  download_copy(tab)
  tab.type(nordlys, "Just trying this out")
  replace_register(tab, "Open a copy")
  expect tab.value(nordlys) == fresh
  tab.click("Undo")
  expect tab.value(nordlys) == "Just trying this out"
  replace_register(tab, "Start empty")
  tab.reload()
  replace_register(tab, "Open a copy")
  expect tab.value(nordlys) == fresh
}

test "words stay with the register that they were typed in, in every tab, through Undo and Redo" {
  set_time_limit(120s)
  ways = each(
    "Reload the sample",
    "Open a copy",
    "Start empty/Reload the sample",
    "Start empty/Open a copy",
  )
  (tab, other) = (open_tab("/disruptions"), open_tab("/disruptions"))
  writer = each(tab, other)
  fresh = tab.value(nordlys)
  download_copy(tab)
  writer.type(nordlys, "For the first")
  for way in ways.split('/') { replace_register(tab, way) }

  expect_words([tab, other], fresh)
  writer.type(nordlys, "For the second")

  // Undoing an ordinary edit leaves the words alone.
  tab.click(rebook_for_6_april)
  writer.type(nordlys, "For the second, rebooked")
  tab.click("Undo")
  expect_words([tab, other], "For the second, rebooked")

  for _ in ways.split('/') { tab.click("Undo") }

  expect_words([tab, other], "For the first")
  for _ in ways.split('/') { tab.click("Redo") }

  expect_words([tab, other], "For the second, rebooked")
}

fn expect_words(tabs: [BrowserTab], words: Str) {
  for tab in tabs { expect tab.value(nordlys) == words }
}
