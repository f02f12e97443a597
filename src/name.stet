// The names of clients, channels and qualifications.
import shared_state { Table }

const max_size = 64

// A name is one word of a line, and has only one spelling, so it can't pass for another.
pub type Name = Text where is_name(it)

pub fn is_name(word: Str) -> Bool {
  1 <= word.size <= max_size
    and word[0] is 'a'..='z' | '0'..='9'
    and word.bytes.all(byte => byte is 'a'..='z' | '0'..='9' | '-' | '_' | '.')
}

expect is_name("gas-north") and is_name("3.east_wing") and is_name("a".repeat(64))
expect not is_name(each("", "-", "Ann", "a b", "a\n", "é", "a".repeat(65)))

// The library doesn't claim this of a table's keys, so it's proved here.
pub fn names_in<Row: Copy + Owned>(rows: Table<Name, Row>) -> List<Name> {
  claim every one: Name {
    (result.count_of(one) > 0) == rows.has(one) and result.count_of(one) <= 1
  }

  names = rows.keys()
  prove every one: Name { names.has(one) == rows.has(one) }
  prove every at in 0..names.size {
    every earlier in 0..at { names[at] != names[earlier] }
  }

  names
}
