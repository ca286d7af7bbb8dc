import test_tabs { BrowserTab, css, open_tab }
import ../helpers { troubles_in }
import ../page_helpers { in_letter, walk_past }

with test_tabs

// This misses Tomas, Miss Adler, Pia and Kasimir, with what Tomas and Miss Adler need in hand.
fn at_the_desk() -> BrowserTab {
  tab = open_tab("/")
  walk_past(tab, [:osip, :runa, :mam])
  tab
}

test "the letters go to exactly those who were missed" {
  tab = at_the_desk()
  expect tab.texts(css(".scene h2")) == ["There are no more bridges"]
  expect tab.texts(css(".address")) == [
    "To Tomas, on High Bridge",
    "To Miss Adler, on Merchants’ Bridge",
    "To Pia, on Smiths’ Bridge",
    "To Kasimir, on Laundry Bridge",
  ]
  expect tab.is_visible("Post all 4 letters")
}

test "the longest walk leaves one letter, at midnight" {
  tab = open_tab("/")
  walk_past(tab, [:osip, :kasimir, :pia, :tomas, :runa, :mam])
  expect tab.texts(css(".scene > .eyebrow")) == ["Midnight · Millgate"]
  expect tab.texts(css(".address")) == ["To Miss Adler, on Merchants’ Bridge"]
  expect tab.is_visible("Post the letter")
}

test "a letter can only pass on what was gathered" {
  tab = at_the_desk()
  expect tab.texts(css(in_letter(:tomas, ".subject")))
    == ["Apologize", "Remember", "Pass on: Father’s watch"]
  expect tab.texts(css(in_letter(:adler, ".subject")))
    == ["Apologize", "Remember", "Pass on: Runa’s unused ticket"]
  for to in [Person.pia, :kasimir] {
    expect tab.texts(css(in_letter(to, ".subject"))) == ["Apologize", "Remember"]
  }
}

test "each subject writes a different letter" {
  tab = at_the_desk()
  expect tab.has_text(css(in_letter(:tomas, ".handwriting")), "I took a wrong turn")
  for (subject, words) in [
    ("Remember", "the bread crock"),
    ("Pass on: Father’s watch", "Tomas said boat"),
  ] {
    tab.click(css(in_letter(:tomas, ".subject"), text: subject))
    expect tab.has_text(css(in_letter(:tomas, ".handwriting")), words)
  }
}

test "a half-written letter outlasts a change of subject and a reload" {
  tab = at_the_desk()
  tab.type("Postscript to Pia", "Mind <the> stairs.")
  tab.click(css(in_letter(:pia, ".subject"), text: "Remember"))
  tab.reload()
  expect tab.value("Postscript to Pia") == "Mind <the> stairs."
  expect tab.value("Postscript to Tomas") == ""
  expect tab.has_text(css(in_letter(:pia, ".handwriting")), "EELS")
}

test "a long postscript that's pasted in isn't cut short" {
  tab = at_the_desk()
  words = "Mind the stairs. ".repeat(40) + "I love you."
  tab.paste("Postscript to Pia", words)
  expect tab.value("Postscript to Pia").size == words.size
}

test "whatever is written in a postscript is what the atlas keeps" {
  set_time_limit(120s)
  words =
    each("Sei tapfer! ", "再见 👋 ", `<b>"a" & \n</b>} `).repeat(each(1, 60, 2000)) + "The end."
  tab = at_the_desk()
  tab.paste("Postscript to Pia", words)
  tab.click("Post all 4 letters")
  tab.reload()
  tab.click("Atlas")
  tab.click(css(".found"))
  expect tab.texts(css(".postscript")) == ["P.S. {words}"]
}

test "a letter to Runa doesn't know of the tin that she shows only on her bridge" {
  tab = open_tab("/")
  walk_past(tab, [:osip, :tomas, :adler, :kasimir, :pia])
  tab.click(css(in_letter(:runa, ".subject:last-child")))
  expect tab.has_text(css(in_letter(:runa, ".handwriting")), "pawned his fiddle")
  expect not tab.has_text(css(in_letter(:runa, ".handwriting")), "tea tin")
}

// Chooses each subject that's offered, and leaves the letter on the last.
fn troubles_written_to(tab: BrowserTab, to: Person) -> List<Person> {
  var troubles = List<Person>()
  for subject in tab.texts(css(in_letter(to, ".subject"))) {
    tab.click(css(in_letter(to, ".subject"), text: subject))
    troubles.append(troubles_in(tab.texts(css(in_letter(to, ".handwriting"))).join(" ")))
  }

  troubles
}

test "news that's passed on puts Mam and Runa right, without knowing what troubles them" {
  tab = open_tab("/")
  walk_past(tab, [:osip, :tomas, :adler, :kasimir, :pia])
  expect tab.texts(css(".address")) == ["To Mam, on Crooked Bridge", "To Runa, on Iron Bridge"]
  expect tab.texts(css(".subject:last-child"))
    == ["Pass on: Tomas is staying", "Pass on: Kasimir pawned his fiddle"]
  for to in [Person.mam, :runa] { expect troubles_written_to(tab, to) == [] }
  tab.click("Post both letters")
  expect tab.texts(css(".put-right b")) == ["Mam", "Runa"]
}

test "Tomas is sent the list in the watch, by someone who never heard his doubts" {
  tab = at_the_desk()
  expect troubles_written_to(tab, :tomas) == []
  expect tab.has_text(css(in_letter(:tomas, ".handwriting")), "Tomas, first tooth.")
}

test "the longest gift's name fits a phone, and Pia's letter knows nothing of the laundry" {
  set_time_limit(120s)
  tab = open_tab("/")
  tab.resize(each(360, 320), 640)
  walk_past(tab, [:osip, :tomas, :adler, :runa, :mam])
  label = "Pass on: Miss Adler is losing her sight"
  (button, letter) =
    (tab.bounding_box(label), tab.bounding_box(css("[aria-label='Letter to Pia']")))
  expect button.x >= letter.x and button.x + button.width <= letter.x + letter.width
  expect not tab.overflows_horizontally(label) and not tab.overflows_horizontally(css(".scene"))
  stamp = tab.bounding_box(css(in_letter(:pia, ".stamp")))
  expect stamp.x + stamp.width <= letter.x + letter.width and not button.overlaps(stamp)
  expect button.y + button.height <= 640.0
  expect troubles_written_to(tab, :pia) == []
}
