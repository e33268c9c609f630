// Whatever is rounded is the nearest that its digits can say, with a half going up.

// The digits of "1,306.7 kg" make 13067.
fn digits_of(shown: Str) -> Int {
  shown.replace(" kg", "").replace(",", "").replace(".", "").to_int() else panic("no number")
}

test "every weight is rounded with a half going up, to tenths below 9,950 g and then to kilograms" {
  for grams in 1..30_000 {
    (shown, step) = (kilograms(grams), if grams < 9_950 { 100 } else { 1_000 })
    expect shown.has('.') == (step == 100)
    expect -step < 2 * (digits_of(shown) * step - grams) <= step
  }
}

test "so is how many times its weight a recall flags" {
  unit = each(8_000, 8_450, 24_980, 25_000)
  for grams in unit..12 * unit by 5 {
    expect -unit < 2 * (digits_of(times(grams, unit)) * unit - 10 * grams) <= unit
  }
}
