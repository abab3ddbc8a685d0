// Time on a port call, which is kept in whole minutes.

// These lie well outside any date that can be read, so they stand for "always" at each end.
pub const earliest = -1_000_000_000
pub const latest = 1_000_000_000

// Minutes since the start of 1970, in UTC.
pub type Minute = Int where earliest <= it <= latest
pub type Length = Int where 0 <= it <= latest - earliest

pub const per_hour = 60
pub const per_day = 24 * per_hour

// A span includes the minute at its start, and not the one at its end.
pub data Span { start: Minute, end: Minute } where start <= end

pub fn Span.length(self) -> Length { @end - @start }

pub fn Span.covers(self, minute: Int) -> Bool { @start <= minute < @end }

pub fn Span.overlaps(self, other: Span) -> Bool { @start < other.end and other.start < @end }

// True if the spans overlap, or one ends where the other starts.
pub fn Span.touches(self, other: Span) -> Bool { @start <= other.end and other.start <= @end }

expect Span { start: 10, end: 20 }.covers(10)
expect not Span { start: 10, end: 20 }.covers(20)
