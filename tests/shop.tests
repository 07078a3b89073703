// Six items in a shop, for the tests of conditions and of counting.

import associative { Field }

pub const price = Field { start: 0, width: 16 }
pub const stock = Field { start: 16, width: 8 }
pub const level = Field { start: 24, width: 4 }
pub const fee = Field { start: 28, width: 8 }

pub fn item(values: [u64; 4]) -> u64 {
  price.pack(values[0]) | stock.pack(values[1]) | level.pack(values[2]) | fee.pack(values[3])
}

pub const a = item([999, 3, 5, 1])
pub const b = item([1000, 16, 15, 200])
pub const c = item([4999, 0, 0, 1])
pub const d = item([5000, 7, 7, 9])
pub const e = item([65535, 2, 9, 2])
pub const f = item([2500, 4, 12, 0])
pub const items: List<u64> = [a, b, c, d, e, f]
