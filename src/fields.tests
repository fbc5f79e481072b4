import ./route { sample }

const all_fields: List<(Field, Str)> = StopField.all.map(
  field => (Field.of_stop(3, field), field.prompt)
) + ServiceField.all.map(field => (Field.of_service(field), field.prompt))

test "writing a field changes that one alone" {
  (field, _) = each(all_fields)
  route = written(sample(), field, "17") else panic("17 suits every field")
  for (other, _) in all_fields {
    expect shown(route, other) == if other == field { "17" } else { shown(sample(), other) }
  }

  expect written(route, field, shown(sample(), field)) == sample()
}

test "a number is accepted in just the range that its prompt gives" {
  (field, prompt) = each(all_fields[1..])
  words = prompt.words().list()
  low = words[words.size - 3].to_int() else panic("a prompt ends with its range")
  high = words[words.size - 1].to_int() else panic("a prompt ends with its range")
  for text in ["{low}", "{high}"] { expect written(sample(), field, text) is not none }
  for text in ["{low - 1}", "{high + 1}", "1.5", "ten", "", "9".repeat(30)] {
    expect written(sample(), field, text) is none
  }
}

test "a name can't be blank" { expect written(sample(), :of_stop(0, :label), " ") is none }
