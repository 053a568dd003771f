test "a listed code excludes a print, wherever it is among the others" {
  expect is_excluded(each("I", "@ I", "Z F", "@  I  F", "@\tI"), ["I", "Z"])
}

test "codes match whole and exactly" {
  expect not is_excluded(each("", "@", "i", "II", "IZ", "@I", "I,Z", "Q"), ["I", "Z", "QQ"])
}
