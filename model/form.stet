// A text's form has a mark for each code point, so "Zoë 12-B" has the form "AaU 99-A".

import ./pattern_syntax { CodeRange, last_code }

// The accented letters of Latin-1 and Latin Extended-A. There are enough of them that each comes up
// in under 1 draw of 100.
const accented: List<CodeRange> = [
  CodeRange { first: 0xc0, last: 0xc5 },    // À to Å
  CodeRange { first: 0xc7, last: 0xcf },    // Ç to Ï
  CodeRange { first: 0xd1, last: 0xd6 },    // Ñ to Ö
  CodeRange { first: 0xd8, last: 0xdd },    // Ø to Ý
  CodeRange { first: 0xe0, last: 0xe5 },    // à to å
  CodeRange { first: 0xe7, last: 0xef },    // ç to ï
  CodeRange { first: 0xf1, last: 0xf6 },    // ñ to ö
  CodeRange { first: 0xf8, last: 0xfd },    // ø to ý
  CodeRange { first: 0xff, last: 0x130 },   // ÿ to İ
  CodeRange { first: 0x139, last: 0x148 },  // Ĺ to ň
  CodeRange { first: 0x14c, last: 0x151 },  // Ō to ő
  CodeRange { first: 0x154, last: 0x17e },  // Ŕ to ž
]

// A form is all ASCII, so its marks are its bytes.
pub fn form_of(text: Str) -> Text {
  // It never shows a letter, a digit or anything beyond ASCII, other than as one of the four marks.
  claim every byte in result.bytes {
    byte is 'A' | 'a' | '9' | 'U' or (byte < 0x80 and not byte.is_letter() and not byte.is_digit())
  }

  var form = ""
  for char in text.chars { form.push_char(mark_of(char)) }
  form
}

table mark_of(char: Char) -> Char {
  'A'..='Z' => 'A'
  'a'..='z' => 'a'
  '0'..='9' => '9'
  else      => if Int(char) < 0x80 { char } else { 'U' }
}

// Returns the code points that have this mark.
pub table codes_of(mark: u8) -> CodeRange {
  'A'  => CodeRange { first: 'A', last: 'Z' }
  'a'  => CodeRange { first: 'a', last: 'z' }
  '9'  => CodeRange { first: '0', last: '9' }
  'U'  => CodeRange { first: 0x80, last: last_code }
  else => CodeRange { first: mark, last: mark }
}

// Returns those of them that are drawn where the rules leave a choice.
pub fn usual_codes_of(mark: u8) -> List<CodeRange> {
  if mark == 'U' { accented } else { [codes_of(mark)] }
}
