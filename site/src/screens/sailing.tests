import test_tabs { css, open_blank_tab, open_tab, role }
import ./helpers { jump_to, verdict }

with test_tabs

const slider = "Days of delay"

test "sliding a departure shows who's affected, and saves nothing" {
  tab = open_tab("/sailings/6")
  tab.type(slider, "2")
  expect verdict(tab) == ["0 connections broken", "0 promises lost"]
  tab.type(slider, "3")
  expect (tab.value("Departure date"), tab.value("Arrival date")) == ("2027-03-10", "2027-03-14")
  expect verdict(tab) == ["1 connection broken", "2 promises lost"]
  expect tab.texts(css("a.proposed")) == ["Tasman Light 40S"]
  expect tab.texts(css(".remark")) == [
    "ORCU 662901-4: It reaches Singapore on Sun 14 Mar, 06:00, which is 12 h after the cutoff for Southern Cross 18S. It could take Red River 61S, then Tasman Light 40S.",
  ]
  expect tab.texts(css("tbody tr")) == [
    "Bondi Roasters S-1007 Mon 29 Mar Fri 26 Mar Fri 2 Apr at best 4 days late Promise lost",
    "Paddington Home S-1012 Wed 31 Mar Fri 26 Mar at best Fri 2 Apr at best 2 days late Promise lost",
    "Zeeland Tires S-1008 Sat 10 Apr Tue 6 Apr 4 days to spare On time",
  ]
  expect tab.texts(css("nav .count")) == ["2"]
  tab.click("Discard")
  expect tab.value("Departure date") == "2027-03-07" and tab.is_disabled("Save changes")
}

test "saving a harmful slip leads to its proposals and notices" {
  tab = open_tab("/sailings/4")
  tab.type(slider, "3")
  expect tab.name_of(css("a.replaced")) == "To be replaced: Jade Meridian 208S"
  tab.click("Save changes")
  expect tab.address() == "/disruptions"
  expect tab.texts(css(".notice h3")) == ["Nordlys Hem", "Van Oord Tea"]
  tab.click("Rebook KELU 207745-1 on Silk Horizon 73W")
  expect tab.value("Notice to Van Oord Tea").contains("Its new arrival date is 9 April 2027.")
}

test "a container that's late without a broken connection is offered faster sailings" {
  tab = open_tab("/sailings/8")
  tab.type(slider, "3")
  tab.click("Save changes")
  expect tab.texts(css(".notice h3")) == ["Nordlys Hem", "Maas Machinery"]
  tab.click("Rebook KELU 119034-8 on Jade Meridian 208S, then Atlas Regent 47W")
  expect tab.texts(css(".notice h3")) == ["Nordlys Hem"]
}

test "canceling the last sailing strands its container" {
  tab = open_tab("/sailings/9")
  tab.click("Canceled")
  tab.click("Save changes")
  tab.visit("/sailings/8")
  tab.click("Canceled")
  tab.click("Save changes")
  expect tab.is_visible("Coral Trader 115S is canceled.") and tab.is_visible("Add a sailing")
  expect tab.value("Notice to Polder Paints").contains("We don't have a new date yet")
}

test "impossible dates are explained, and can't be saved" {
  tab = open_tab("/sailings/1")
  tab.type("Arrival date", "2027-02-01")
  expect tab.texts(css(".alert")) == ["It has to arrive after it departs."]
  tab.type(slider, "1")
  expect tab.value("Departure date") == "2027-02-20" and tab.is_enabled("Save changes")
  tab.type("Departure date", "2027-02-19")
  expect tab.has_text(css(".alert"), "presumed to have left") and tab.is_disabled("Save changes")
}

test "times are in UTC wherever the operator is" {
  tab = open_blank_tab()
  tab.set_time_zone("Asia/Tokyo")
  tab.visit("/sailings/8")
  tab.type("Departure time", "23:30")
  tab.click("Save changes")
  expect tab.has_text(css("hgroup"), "Cutoff Mon 8 Mar, 23:30")
}

test "the first and last dates that can be typed are previewed like any other" {
  tab = open_tab("/sailings/8")
  tab.type("Arrival date", "9999-12-31")
  expect verdict(tab) == ["0 connections broken", "1 promise lost"]
  tab.click("Canceled")
  tab.type("Departure date", "0001-01-01")
  expect verdict(tab) == ["1 connection broken", "0 promises lost"]
}

test "canceling the last ship to Sydney doesn't take away unassigned cargo's notice" {
  tab = open_tab("/")
  for sailing in ["/sailings/10", "/sailings/13"] {
    tab.visit(sailing)
    tab.click("Canceled")
    tab.click("Save changes")
    expect tab.texts(css(".notice h3")) == ["Nordlys Hem", "Bondi Roasters", "Paddington Home"]
  }

  expect tab.value("Notice to Paddington Home").contains("We don't have a new date yet")
}

test "a link to an affected customer asks before it drops a slip that isn't saved" {
  tab = open_tab("/sailings/6")
  tab.type(slider, "3")
  tab.click("Bondi Roasters S-1007")
  expect tab.address() == "/sailings/6" and tab.value(slider) == "3"
  tab.click("Discard")
  tab.click("Bondi Roasters S-1007")
  expect tab.address() == "/shipments/7"
}

test "a jump to another ship asks before it drops a slip that isn't saved" {
  tab = open_tab("/sailings/4")
  tab.type(slider, "3")
  jump_to(tab, "Tasman Light 40S")
  expect tab.address() == "/sailings/4" and tab.value(slider) == "3"
  expect tab.is_visible("This is a preview, and isn't saved yet.")
  expect tab.browser_messages() == ["Leave without saving this sailing's changes?"]
  tab.set_allowed(:dialogs, true)
  jump_to(tab, "Tasman Light 40S")
  expect tab.texts(css("h1")) == ["Tasman Light 40S"] and tab.value(slider) == "0"
  jump_to(tab, "Jade Meridian 208S")
  expect tab.value("Departure date") == "2027-03-06" and tab.browser_messages().size == 2
}

test "a slip is still asked about once a form over it has closed, unless the jump goes nowhere" {
  tab = open_tab("/sailings/4")
  tab.type(slider, "3")
  tab.click("Edit")
  tab.type("Vessel and voyage number", "Tern")
  tab.click("Cancel")
  jump_to(tab, "Jade Meridian 208S")
  expect tab.browser_messages().is_empty()
  jump_to(tab, "Tasman Light 40S")
  expect tab.browser_messages().size == 1 and tab.value(slider) == "3"
}

test "a form that's left by a jump isn't saved, and doesn't come along" {
  tab = open_tab("/sailings/4")
  tab.set_allowed(:dialogs, true)
  tab.click("Edit")
  tab.type("Vessel and voyage number", "Tern")
  jump_to(tab, "Tasman Light 40S")
  expect tab.address() == "/sailings/13" and tab.count(css("dialog")) == 0
  jump_to(tab, "Jade Meridian 208S")
  expect tab.texts(css("h1")) == ["Jade Meridian 208S"]
  expect tab.browser_messages() == ["Leave without saving this form?"]
}
