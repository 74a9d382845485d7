// Decides which ids belong to one voter.
import unicode

// Two ids have the same key if they differ only in case, in width, or in white space at either end.
pub fn voter_key(id: Str) -> Text {
  var one_width = ""
  for char in unicode.trim(id).chars {
    if has_two_widths(char) {
      one_width.add(unicode.nfkd("{char}"))
    } else {
      one_width.push_char(char)
    }
  }

  unicode.fold_full(one_width)
}

// NFKD gives both widths of a character the same form. It's kept to these, since it would also make
// one voter of ids such as 1, ① and ¹.
fn has_two_widths(char: Char) -> Bool {
  is_width_form = char is '\u{3000}' | '\u{ff01}'..='\u{ffee}'

  // Of those forms' ordinary counterparts, NFKD changes just katakana, Korean letters and a macron.
  is_width_form or char is 'ァ'..='ヺ' | '\u{3131}'..='\u{3164}' | '¯'
}
