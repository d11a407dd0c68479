const style_sheet: [u8] = embed "../../style.css"

test "the key has the picture's colors" {
  for (name, color) in [
    ("for-light", for_light),
    ("for-dark", for_dark),
    ("unchanged", unchanged),
    ("changed", changed),
    ("held", held),
  ] {
    expect style_sheet.contains("--{name}: {color};")
  }
}
