// Made-up values that the tests of several modules share.

pub fn decimal(text: Str) -> F64 { text.to_float() else panic("it's a number: {text}") }
