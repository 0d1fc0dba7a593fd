expect numbered_names("B-09", 2) == ["B-09", "B-10"]
expect numbered_names("B-99", 3) == ["B-99", "B-100", "B-101"]
expect numbered_names("2026 Nº0099", 2) == ["2026 Nº0099", "2026 Nº0100"]
expect numbered_names("9", 2) == ["9", "10"]
expect numbered_names("99999999999999999999", 2)[1] == "100000000000000000000"
expect numbered_names("El Huevo", 1) == ["El Huevo"]
expect numbered_names(each("El Huevo", "9 B", "Cuña ñ"), 2) fails Mistake { .. }
expect numbered_names("B-1", each(none, some(0), some(-1), some(201))) fails Mistake { .. }

test "names count up as numbers do, padded to the first one's width" (first: u16, width: u8) {
  padding = Int(width % 8)
  expect numbered_names("B-{Int(first).zero_pad(padding)}", 200)
    == List.filled_by(200, at => "B-{(Int(first) + at).zero_pad(padding)}")
}
