import test_tabs { css }
import ../testing/player { lay_first_belt, nearly_solve_third_floor, open_floor }

with test_tabs

test "the cutaway follows the chosen parcel through each thing that happens to it" {
  tab = open_floor(3)
  nearly_solve_third_floor(tab)
  tab.click("Follow parcel 2")
  var told = List<Text>()
  for tick in [2, 3, 7, 9, 11, 15] {
    tab.type("Time", "{tick}")
    told.extend(tab.texts(css(".inspector p")))
  }

  expect told == [
    "It sets out bare.",
    "A wrapper adds green.",
    "A wrapper adds red.",
    "Rubria sees red, and lets it in.",
    "An unwrapper takes off the red.",
    "A switch sees that it's green, and sends it down.",
  ]

  tab.click("Go back to red over green")
  expect tab.value("Time") == "7"
  expect tab.texts(css(".inspector li")) == ["red", "green", "gift"]
  expect tab.count(css(".inspector .large .layer")) == 2
  expect tab.attribute(css(".inspector .large .face"), "class") == "face paper-red"
}

test "the first parcel to go wrong is shown, with the reason" {
  tab = open_floor(3)
  nearly_solve_third_floor(tab)
  expect tab.texts(css(".inspector h2")) == ["Parcel 1, for door A"]
  tab.click("Skip to the end")
  expect tab.texts(css(".inspector h2")) == ["Parcel 2, for door B"]
  expect tab.texts(css(".inspector p")) == ["It reached door B, but it was still in green."]
  expect (tab.attribute(css(".trail"), "d") else "").starts_with("M0 60 ")
  expect (tab.attribute(css(".trail"), "d") else "").ends_with(" 660 300")
}

test "a border's refusal says what it wanted and what it saw" {
  tab = open_floor(1)
  lay_first_belt(tab)
  tab.click("Skip to the end")
  expect tab.texts(css(".inspector p")) == ["Rubria admits only red, and it was bare."]
  expect tab.texts(css(".manifest .fate")) == List.filled(3, "Refused by Rubria")
}
