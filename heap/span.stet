// The words in start..end.
pub data Span { start: Size = 0, end: Size = 0 }

pub fn Span.has(self, address: Int) -> Bool { @start <= address < @end }
