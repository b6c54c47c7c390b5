// The terms of the made-up logs. The top byte tells a record's fields apart.

pub fn term(field: u64, value: Int) -> u64 { (field << 56) | u64(value) }

pub fn user(number: Int) -> u64 { term(4, number) }

pub fn id(number: Int) -> u64 { term(5, number) }
