// The page when there's a save that it can't use.
import test_tabs { open_tab, wait }
import ./opening { open_tab_on, put_save, save_of }
import ./reading { deals, verdict }
import ./using { add_limit, enter }

with test_tabs

const line = "Your saved search couldn’t be read, so this is an example."

test "a save that can't be read is mentioned until a bargain is accepted" {
  tab = open_tab("/")
  expect not tab.is_visible(line)
  put_save(tab, "junk")
  tab.reload()
  expect tab.is_visible(line) and save_of(tab) == "junk"
  expect tab.attribute("A couple with a cat", "aria-pressed") == "true"
  tab.click("Accept: Take 50 sq ft less")
  expect not tab.is_visible(line)
  tab.reload()
  expect verdict(tab) == "1 home matches." and not tab.is_visible(line)
}

test "a save that's empty, cut short or turned down is mentioned, but not one that's accepted" {
  tab = open_tab("/")
  tab.click("Accept: Take 50 sq ft less")
  saved = save_of(tab) else panic("nothing was saved")
  cases: List<(Text, Bool)> = [
    ("", true),
    (saved.first_bytes(40), true),
    (saved.replace(`"area":850`, `"area":700`), true),
    (saved.replace(`"area":800`, `"area":700`), false),
  ]
  for (save, is_lost) in cases {
    put_save(tab, save)
    tab.reload()
    expect tab.is_visible(line) == is_lost and save_of(tab) == save
  }
}

test "a saved search is turned down if Undo would loosen its locked wish" {
  tab = open_tab("/")
  tab.click("Accept: Take 50 sq ft less")
  tab.click("Lock floor area")
  saved = save_of(tab) else panic("nothing was saved")
  for (area_before, agreed) in [(900, "Agreed: Take 100 sq ft less"), (700, "")] {
    put_save(tab, saved.replace(`"area":850`, `"area":` + "{area_before}"))
    tab.reload()
    expect deals(tab).join("") == agreed
  }
}

test "a save with a wish past its limit is turned down" {
  tab = open_tab("/")
  add_limit(tab, :rent, 1650)
  saved = save_of(tab) else panic("nothing was saved")
  for (limit, is_lost) in [("1500", false), ("1499", true)] {
    put_save(tab, saved.replace("1650", limit))
    tab.reload()
    expect tab.is_visible(line) == is_lost
  }
}

test "any change or example ends the line, in every tab" {
  set_time_limit(2m)
  (tab, other) = (open_tab_on("junk"), open_tab("/"))
  expect other.is_visible(line)
  match each(0..6) {
    0 => tab.click("Lock rent")
    1 => tab.type("Rent", "1600")
    2 => tab.type("Workplace", "To the harbor")
    3 => tab.click("10 homes")
    4 => tab.click("A couple with a cat")
    else => tab.click("A student")
  }

  expect not tab.is_visible(line) and not other.is_visible(line)
  tab.reload()
  expect not tab.is_visible(line)
}

test "whatever changes nothing leaves the line and the save" {
  tab = open_tab_on("junk")
  tab.click("Preview: Take 50 sq ft less")
  tab.click("5 homes")
  enter(tab, "Rent in $/mo", "1,500")
  wait(24h)
  expect tab.is_visible(line) and save_of(tab) == "junk"
}

test "a tab that was open before the damage keeps its search, and doesn't call it an example" {
  tab = open_tab("/")
  tab.click("Accept: Take 50 sq ft less")
  put_save(tab, "junk")
  expect verdict(tab) == "1 home matches." and not tab.is_visible(line)
}

test "changes end the line and add up, even if they can't be saved" {
  tab = open_tab_on("junk")
  tab.set_storage_full(true)
  tab.click("Accept: Take 50 sq ft less")
  expect not tab.is_visible(line)
  tab.type("Rent", "1510")
  expect not tab.is_visible(line)
  expect (tab.value("Rent"), tab.value("Floor area")) == ("1510", "800")
}

test "the page works when what was saved is damaged, or nothing more can be saved" {
  tab = open_tab("/")
  put_save(tab, `{"search": 7}`)
  tab.reload()
  tab.set_storage_full(true)
  tab.click("Accept: Take 50 sq ft less")
  expect verdict(tab) == "1 home matches."
}
