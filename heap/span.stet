// The words in start..end.
pub data Span { start: Size = 0, end: Size = 0 }

pub spec fn Span.has(self, address: Int) -> Bool { @start <= address < @end }

pub inline fn Span.size(self) -> Int { @end - @start }
