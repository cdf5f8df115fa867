// The kinds of character that several modules have to tell apart.
import unicode

// An author may write a no-break space in this way.
pub const space_entity = "&nbsp;"

// Whether a reader would see anything of this text.
pub fn is_visible(text: Str) -> Bool {
  claim if every c in text.chars { c.is_space() } { not result }

  text.chars.any(c => can_be_seen(c))
}

pub fn can_be_seen(c: Char) -> Bool {
  not (c.is_space() or c.is_unsafe_to_print() or unicode.is_default_ignorable(c))
}

// This includes apostrophes, and the accents, primes and half rings that are typed for them.
pub fn is_quote(char: Char) -> Bool {
  char is '`' | '´' | '′' | 'ʹ'..='ʿ' or is_quotation_mark(char)
}

pub fn is_quotation_mark(char: Char) -> Bool {
  char is '\'' | '"' | '‘'..='\u{201f}' | '«' | '»' | '‹' | '›' | '⹂' | '「'..='』'
    | '\u{301d}'..='\u{301f}'
}

pub fn is_dash(char: Char) -> Bool {
  char is '−' | '⁓' or unicode.category(char) == :dash_punctuation
}

// Markdown counts the ends of a text as spaces.
pub fn first_char(text: Str) -> Char { text.chars.first() else ' ' }
pub fn last_char(text: Str) -> Char { text.last_bytes(4).char_list().last() else ' ' }
