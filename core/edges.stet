// Where a range or a band starts and ends. Either may be infinite.
pub data Edges { low: F64, high: F64 }
