// The range around an estimate, whether of a shape, a level, a chance or a capacity.

pub data Interval { low: F64, high: F64 }

pub fn Interval.has(self, value: F64) -> Bool { @low <= value <= @high }
