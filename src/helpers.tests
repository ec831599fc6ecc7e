import ./address { RequestPath }

// Splits a path that has no escapes.
pub fn path(text: Str) -> RequestPath { text[1..].split('/').map(segment => copy segment.bytes) }
