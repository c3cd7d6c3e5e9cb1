// Lemmas about the product of a list.

import ../definitions { product }

pub proof fn product_of_push(numbers: [u64], last: u64) {
  claim product(numbers + [last]) == product(numbers) * last
}

proof fn product_without(numbers: [u64], i: Int) {
  require 0 <= i < numbers.size
  claim product(numbers) == product(numbers.without(i)) * numbers[i]

  spec end = numbers.size - 1
  if i < end { product_without(numbers[..end], i) }
}

pub proof fn order_is_ignored(a: [u64], b: [u64]) {
  require is_permutation(a, b)
  claim product(a) == product(b)
  decreases a.size

  if a.last() is some(last) {
    spec i = b.find(last) else never
    product_without(b, i)
    order_is_ignored(a[..a.size - 1], b.without(i))
  }
}

// Taking one more factor multiplies the product by it, and never passes the whole product.
pub proof fn prefix_grows(factors: [u64], i: Int) {
  require 0 <= i < factors.size, every factor in factors { factor >= 2 }
  claim product(factors[..i + 1]) == product(factors[..i]) * factors[i]
  claim 1 <= product(factors[..i]) and product(factors[..i + 1]) <= product(factors)
  decreases factors.size - i

  if i + 1 < factors.size { prefix_grows(factors, i + 1) }
}
