// A comic lettering alphabet, drawn as pen strokes. The page brings its own so that a line breaks
// in the same place on every device, and so that the rules can measure type without a browser.

// `strokes` is an SVG path. A capital runs from y = 0 down to the baseline at y = 20.
pub data Glyph { width: Size, strokes: Text }

// Letterers keep the I with crossbars for the pronoun.
pub const crossbar_i = Glyph { width: 9, strokes: "M0 .5L9 0M4.7 .3L4.3 19.7M0 20L9 19.5" }

pub fn glyph(capital: Char) -> Glyph? {
  (width, strokes) = try drawing(capital)
  Glyph { width, strokes }
}

table drawing(capital: Char) -> (Size, Str)? {
  'A'         => (15, "M0 20Q3 9 7.5 0Q12 9 15 20M2.2 13.6L12.6 12.4")
  'B'         => (13, "M.6 .8L.4 20M0 1Q12-1.8 11.5 4.5Q11 8.5 3 9.8Q13.5 8 13 14Q12.5 19.5 0 20")
  'C'         => (14, "M13 2.5C8-3.2 0 2 0 11C0 21.5 9 22 14 16.5")
  'D'         => (14, "M.8 .5L.5 20M0 .4C19-1 18.5 18 0 20")
  'E'         => (12, "M12 0L.5 .7L0 20L12 19.3M.4 10.3L10 9.4")
  'F'         => (11, "M11.5 0L.5 .7L0 20M.4 10.6L9.5 9.7")
  'G'         => (15, "M13 2.2C8-3 0 2.5 0 11.5C0 23 14 23 14.5 11M7.5 11.6L15 10.8")
  'H'         => (13, "M.4 0L0 20M13 0L12.7 20M.2 10.8L12.8 9.6")
  'I'         => (1, "M.7 0L.3 20")
  'J'         => (11, "M10.5 0Q12 19 6 20Q1 20.5 0 14.5")
  'K'         => (13, "M.4 0L0 20M12 0Q7 6.5 .8 10.5Q8 14 13 20")
  'L'         => (10, "M.5 0L0 20L11 19.3")
  'M'         => (18, "M0 20L2 0L9 14L16 0L18 20")
  'N'         => (14, "M0 20L.5 0Q6 11 13.5 20L14 0")
  'O'         => (16, "M8.5 0C-2 0-3.2 20 7.5 20C18 20 19.2 0 8.5 0")
  'P'         => (12, "M.7 .8L.3 20M0 1C16-3.5 17 12 .6 12.5")
  'Q'         => (16, "M8.5 0C-2 0-3.2 20 7.5 20C18 20 19.2 0 8.5 0M9 13.5L16 21.5")
  'R'         => (13, "M.7 .8L.3 20M0 1C15-3.5 17 10 2 11.2Q8.5 14.5 13 20")
  'S'         => (13, "M12 2C7-2.5 0 1 .7 5.3C1.5 10 13 8.5 13 14.5C13 20.5 4 22 0 17")
  'T'         => (13, "M-.5 .8L13.5 0M6.7 .4L6.3 20")
  'U'         => (14, "M.5 0Q-1.5 20 6.5 20Q14.5 20 14 0")
  'V'         => (14, "M0 0Q2.5 11 6.8 20Q11.5 11 14 0")
  'W'         => (21, "M0 0Q1.5 11 5 20L10.5 6L16 20Q19.5 11 21 0")
  'X'         => (14, "M.5 0L14 20M13.5 0L0 20")
  'Y'         => (13, "M0 0Q2.5 6 6.3 10.5M13.5 0Q10.5 6 6.3 10.5L6 20")
  'Z'         => (14, "M.5 .7L13.5 0L0 20L14 19.3")
  '0'         => (13, "M7 0C-2 0-2.5 20 6 20C15 20 15.5 0 7 0")
  '1'         => (6, "M0 4L5.5 0L5.2 20")
  '2'         => (13, "M.5 4C3-2.5 14-1 11.5 7Q9.5 12 0 20L13 19.4")
  '3'         => (12, "M1 2C10-4 17 6 4.5 9.5C18 9 11 25.5 0 18")
  '4'         => (14, "M10 20L10.3 0L0 14L14 13.3")
  '5'         => (12, "M11.5 0L2 .6L1 9C17 4 15 26 0 18.5")
  '6'         => (13, "M10 0C-2 3-3 20 6.5 20C16 20 15 3 .6 11.5")
  '7'         => (12, "M0 .7L12.5 0Q6.5 9 4 20")
  '8'         => (13, "M6.5 9.3C-2 6 1 0 6.5 0S15 6 6.5 9.3S0 20 6.5 20S15 12.5 6.5 9.3")
  '9'         => (13, "M3 20C15 17 16 0 6.5 0C-3 0-2 17 12.4 8.5")
  '.'         => (1, "M.2 19.4h.6v.5h-.6z")
  ','         => (2, "M1.6 18.5Q2 21 0 23.2")
  '…'         => (14, "M.2 19.4h.6v.5h-.6zM6.7 19.4h.6v.5h-.6zM13.2 19.4h.6v.5h-.6z")
  '!'         => (3, "M2.2 0L1.7 13.2M1.2 19.4h.6v.5h-.6z")
  '¡'         => (3, "M1.2 20L1.7 6.8M1.6 .1h.6v.5h-.6z")
  '?'         => (11, "M0 3.5C3-2.5 13-.5 10.5 6C9.5 8.5 5 9.5 5 13.5M4.6 19.4h.6v.5h-.6z")
  '¿'         => (11, "M11 16.5C8 22.5-2 20.5 .5 14C1.5 11.5 6 10.5 6 6.5M5.8 .1h.6v.5h-.6z")
  ':'         => (2, "M.9 7h.6v.5h-.6zM.7 18h.6v.5h-.6z")
  ';'         => (2, "M1.4 7h.6v.5h-.6zM1.6 18.5Q2 21 0 23.2")
  '\'' or '’' => (1, "M1.2-.5Q1.5 2.5 0 5")
  '‘'         => (1, "M1.2-.5Q-.3 2 0 5")
  '"' or '”'  => (7, "M1.2-.5Q1.5 2.5 0 5M6.7-.5Q7 2.5 5.5 5")
  '“'         => (7, "M1.2-.5Q-.3 2 0 5M6.7-.5Q5.2 2 5.5 5")
  '-'         => (7, "M0 11.3L7 10.7")
  '–'         => (12, "M0 11.3L12 10.6")
  '—'         => (20, "M0 11.4L20 10.5")
  '('         => (5, "M5-1.5Q-5 10 5 22")
  ')'         => (5, "M0-1.5Q10 10 0 22")
  '/'         => (9, "M9-1L0 21")
  '*'         => (10, "M5 0V11M0 2.7L10 8.3M10 2.7L0 8.3")
  '+'         => (12, "M0 10.8L12 10.2M6 4.5V16.5")
  '='         => (12, "M0 7.5L12 7M0 14L12 13.5")
  '#'         => (15, "M6 1L3 19M12 1L9 19M1 7L15 6.5M0 13.7L14 13.2")
  '$'         => (12, "M11 4C6 0 0 3 .7 6.3S12 9 12 14S3 19.5 0 16M6.3-1.5L5.7 21.5")
  '%'         => (17, "M14 0L3 20M3 1c-4 0-4 7 0 7s4-7 0-7M14 12c-4 0-4 7 0 7s4-7 0-7")
  '&'         => (15, "M15 20C0 7 1 0 6.5 0C12 1 10 6 4 10C-5 17 6 27 14.5 11")
  '\u{a0}'    => (3, "")
  '\u{202f}'  => (1, "")
  else        => none
}

// The only accent that goes below its letter.
pub const cedilla: Char = '\u{327}'

// The strokes of a combining accent, for a letter whose middle is at x = 0.
pub table accent(mark: Char) -> Str? {
  '\u{300}' => "M-2-7.5L1.5-4.5"
  '\u{301}' => "M2.5-7.5L-1-4.5"
  '\u{302}' => "M-3.5-4.5L0-7.5L3.5-4.5"
  '\u{303}' => "M-4.5-4.7Q-2.5-7.7 0-5.7T4.5-6.7"
  '\u{308}' => "M-3.2-5.3h.4v.4h-.4zM2.8-5.3h.4v.4h-.4z"
  '\u{30a}' => "M0-7.5c-3.3 0-3.3 5 0 5s3.3-5 0-5"
  '\u{30c}' => "M-3.5-7.5L0-4.5L3.5-7.5"
  '\u{327}' => "M.5 20.5Q4 25-1.5 25.5"
  else      => none
}
