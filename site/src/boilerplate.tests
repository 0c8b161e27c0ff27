test "a passage may be just at each limit, and not past it" {
  var list = Boilerplate()
  expect list.add("Thank you, -- !") fails Refusal.too_short
  list.add("Thank you kindly")
  expect list.add("a b {"é".repeat(19_998)}c") fails Refusal.too_long
  list.add("a b {"é".repeat(19_998)}")
  for n in 2..20 { list.add("passage number {n}") }
  expect list.add("one too many") fails Refusal.list_is_full
  expect list.passages.size == 20
}

test "only the same wording counts as already listed" {
  var list = Boilerplate()
  list.add("Sent from my phone")
  expect list.add("SENT FROM\nMY PHONE!") fails Refusal.already_listed
  list.add("Sent from my")
  list.add("Sent from my phone today")
  list.remove("Sent from my")
  expect list.passages == ["Sent from my phone", "Sent from my phone today"]
}
