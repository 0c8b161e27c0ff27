import test_tabs { BrowserTab, css, open_tab }
import ./helpers { add_documents }

with test_tabs

fn open_stage() -> BrowserTab { open_tab("/?show=pair&a=1&b=3&stage=signatures") }

fn why(tab: BrowserTab) -> Text { tab.texts(css(".why")).join("|") }

test "the strip marks the places in which the signatures agree" {
  tab = open_stage()
  expect tab.texts(css(".agrees small")).join(" ") == "2 7 10 11 13 14 16 17 19 22"
  expect tab.texts(css(".estimate b")) == ["The signatures agree in 10 of 24 places (41%)."]
}

test "a scrambling shows each document's smallest numbers, and why they agree or not" {
  tab = open_stage()
  expect tab.texts(css(".leaders[data-side=a] .number"))
    == ["29,504,157", "34,892,406", "172,997,314", "237,355,594"]
  expect tab.texts(css(".leaders h4")) == ["A keeps 29,504,157", "B keeps 34,892,406"]
  expect why(tab)
    == "They differ, because the smallest number belongs to “should be closed”, which only A has."

  tab.click("Scrambling 2, agrees")
  expect why(tab)
    == "They agree, because the smallest number belongs to “piers they found”, which both have."
  tab.click("Scrambling 3, differs")
  expect why(tab)
    == "They differ, because the smallest number belongs to “ordinary wear in”, which only B has."
}

test "the line has a tick for each phrase, placed by its number" {
  tab = open_stage()
  expect ["both", "a", "b"].map(side => tab.count(css(".lane i[data-side={side}]")))
    == [126, 13, 21]

  // 29,504,157 is 0.69% of the largest number.
  expect tab.attribute(css(".kept[data-side=a]"), "style") == "left: 0.69%;"
}

test "a kept phrase leads back to its place in the text, and forward to its scramblings" {
  tab = open_stage()
  tab.click("Find “should be closed” in A")
  expect tab.texts(css(".framed")) == ["should", "be", "closed"]
  expect tab.texts(css(".wins button")) == ["scrambling 1", "scrambling 8"]
  tab.click("scrambling 8")
  expect tab.is_visible("Inside scrambling 8")
}

test "shortening the signature moves off a scrambling that has gone" {
  tab = open_stage()
  tab.click("Scrambling 24, differs")
  tab.type("Bands", "2")
  expect tab.is_visible("Inside scrambling 6")
}

// These two words are known to have the same FNV hash.
test "different phrases with one number are called a fluke, and don't make near duplicates" {
  tab = open_tab("/?show=documents")
  tab.type("Words in a phrase", "1")
  add_documents(tab, ["costarring", "liquid"])
  tab.click("Follow a pair")
  tab.click("Next: Signatures")
  expect why(tab)
    == "They agree by a fluke: “costarring” and “liquid” happen to have the same number."
  expect tab.texts(css(".verdict")) == ["False lead"]
}

test "another draw has other smallest numbers" {
  tab = open_stage()
  tab.click("Scramble again")
  expect tab.texts(css(".leaders h4")) == ["A keeps 14,501,742", "B keeps 14,501,742"]
}
