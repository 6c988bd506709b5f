// A code is what's on a box's label or a carrier's side, such as PAL-07 or MV LUZON STAR.
const max_size = 30

// People and scanners differ in their capitals and spaces, so codes are compared in this form.
pub fn tidy(typed: Str) -> Text {
  typed.upper_ascii().split(' ').list().filter(it => it != "").join(" ").trim()
}

// A code is part of its screen's address, so it's kept to characters that are plain there.
pub fn is_valid(code: Str) -> Bool {
  1 <= code.size <= max_size and code.bytes.all(it => it is 'A'..='Z' | '0'..='9' | ' ' | '-')
}

expect tidy("  mv  Luzon star\n") == "MV LUZON STAR"
expect is_valid("PAL-07") and not is_valid(each("", "pal", "A/B", "..", "Ñ", "A".repeat(31)))
