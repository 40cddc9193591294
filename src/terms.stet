// The values that requests and tables share, each with its range.

const code_characters = ascii_set_where(c => c.is_letter() or c.is_digit() or c is '-' | '_' | '.')

fn is_code(text: Str) -> Bool {
  1 <= text.size <= 32 and text.skip(0, code_characters) == text.size and text[0] != '.'
}

// What a district, a region or a measure is known by. It can go in a path as it is.
pub type Code = Text where is_code(it), "must be 1 to 32 letters, digits, '-', '_' or inner '.'"

pub type Name = Text where 1 <= it.char_count() <= 200

pub type Year = Int where 1000 <= it <= 9999

// One district's total for one year.
pub type Count = Int where 0 <= it <= 1_000_000_000_000

pub type Fraction = Decimal(6)

// A part of a district's population.
pub type Share = Fraction where 0 < it <= 1

pub const max_people = 10_000_000_000

pub type People = Int where 0 <= it <= max_people

expect is_code("UGA.1_2-b") and is_code("a".repeat(32))
expect ["", "..", "a b", "a/b", "é", "a".repeat(33)].all(text => not is_code(text))
