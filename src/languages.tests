test "the list has at least 100 languages, in order, and none twice" {
  expect names.size >= 100 and names.is_sorted() and keys.size == names.size
}

test "each name is known in any case" {
  for name in names {
    expect [name, name.upper_ascii(), name.lower_ascii()].all(written => is_known(written, []))
  }
}

test "a name with other words beside it isn't known" {
  phrasing = each("_ (basic)", "some _", "_ and English", "_/English", "_ English", "_?")
  for name in names { expect not is_known(phrasing.replace("_", name), []) }
}

expect not is_known(each("", "no", "en", "Deutsch", "fluent", "native", "Eng"), ["Platt"])
