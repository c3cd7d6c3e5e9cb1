// The product of a list, for claims, and the lemmas about it. Nothing here is compiled.

pub spec fn product(numbers: [u64]) -> Int {
  claim result >= 0

  last = numbers.last() else return 1
  product(numbers[..numbers.size - 1]) * last
}

pub spec fn repeated(number: u64, count: Int) -> [u64] {
  if count <= 0 { [] } else { repeated(number, count - 1) + [number] }
}

pub proof fn product_of_push(numbers: [u64], last: u64) {
  claim product(numbers + [last]) == product(numbers) * last
}

proof fn product_without(numbers: [u64], i: Int) {
  require 0 <= i < numbers.size
  claim product(numbers) == product(numbers.without(i)) * numbers[i]

  spec end = numbers.size - 1
  if i < end { product_without(numbers[..end], i) }
}

pub proof fn order_is_ignored(a: [u64], b: [u64]) {
  require is_permutation(a, b)
  claim product(a) == product(b)
  decreases a.size

  if a.last() is some(last) {
    spec i = b.find(last) else never
    product_without(b, i)
    order_is_ignored(a[..a.size - 1], b.without(i))
  }
}

pub proof fn odd_has_odd_factors(a: u64, b: u64) {
  claim if (a * b) % 2 == 1 { a % 2 == 1 and b % 2 == 1 }
}

// Taking one more factor multiplies the product by it, and never passes the whole product.
pub proof fn prefix_grows(factors: [u64], i: Int) {
  require 0 <= i < factors.size, every factor in factors { factor >= 2 }
  claim product(factors[..i + 1]) == product(factors[..i]) * factors[i]
  claim 1 <= product(factors[..i]) and product(factors[..i + 1]) <= product(factors)
  decreases factors.size - i

  if i + 1 < factors.size { prefix_grows(factors, i + 1) }
}
