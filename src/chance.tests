test "no chance from 0.01% to 99.99% prints as 0.00% or 100.00%" {
  for hundredths in 1..10_000 {
    text = Chance.uncertain(F64(hundredths) / 10_000.0).text()
    expect text == "{hundredths / 100}.{(hundredths % 100).zero_pad(2)}%"
    expect text != "0.00%" and text != "100.00%" and text.size <= "Exactly".size
  }
}

test "an uncertain chance prints as one, even if its float is 0 or 1" {
  expect Chance.uncertain(0.0).text() == "<0.01%"
  expect Chance(1.0, does_not: 1e-200).text() == ">99.99%"
}
