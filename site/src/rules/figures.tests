fn size_of(text: Str) -> Measure? { typed(text, false).size }

test size_of {
  "4"       => 4.0
  "4."      => 4.0
  ".5"      => 0.5
  " 04.50 " => 4.5
  "10"      => 10.0
  "10.00"   => 10.0
  "٤٫٥٠"    => 4.5
  "４．５"  => 4.5
  ""        => none
  "0.00"    => none
  "0.05"    => none
  "99.91"   => none
  "100.00"  => none
  "-4.5"    => none
  "4.5 m"   => none
  "4 5"     => none
  "4²"      => none
  "4,5"     => none
  "4.5.0"   => none
  "4.50.0"  => none
}

test "every size is read exactly with any zeros after it, and refused with a digit after those" {
  zeros = "0".repeat(each(0, 1, 2, 20, 400))
  mark = each(".", ",")
  for tenths in 0..=1100 {
    text = "{tenths / 10}{mark}{tenths % 10}{zeros}"
    expect typed(text, mark == ",").size?.units == if 1 <= tenths <= 999 { tenths } else { none }
    for digit in 1..=9 { expect typed("{text}{digit}", mark == ",").is_wrong() }
  }
}
