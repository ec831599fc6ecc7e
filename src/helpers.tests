import ./address { RequestPath }
import ./route_file
import ./routes { Routes }

// Splits a path that has no escapes.
pub fn path(text: Str) -> RequestPath { text[1..].split('/').map(segment => copy segment.bytes) }

// Returns different plain words, up to 676 of them.
pub fn names(count: Size) -> List<Text> {
  List.filled_by(count, n => "name-{Char(u8(n / 26) + 'a')}{Char(u8(n % 26) + 'a')}")
}

pub fn documented(file: Str) -> Routes { Routes(route_file.parse(file)) }
