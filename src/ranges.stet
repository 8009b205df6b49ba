// Byte ranges in a file.

pub data Range { offset: u64, size: u64 }
