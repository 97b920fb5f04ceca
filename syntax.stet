// What a literal may look like in each radix. README.md has the whole syntax.

// Up to this radix a digit is one character. Above it, a digit is a decimal number, and digits have
// colons between them.
pub const largest_lettered_radix = 36

// `@` begins an exponent in any radix, and `@inf@` is always infinity. The familiar spellings are
// only allowed where nobody could mean them as digits. For instance, E is a common digit in radix
// 12, and "inf" is a number from radix 24 on.

pub fn allows_e(radix: Int) -> Bool { radix <= 10 }

pub fn allows_p(radix: Int) -> Bool { radix is 2 | 4 | 8 | 16 }

pub fn allows_inf(radix: Int) -> Bool { radix <= 16 }
