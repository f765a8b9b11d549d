// Lemmas on the digits of a filling's number.
part of filling

proof fn ignores_higher_digits(counts: [Int], at: Int, number: Int, higher: Int) {
  spec (span, count) = (product(counts[..at]), max(counts[at], 1))

  require 0 <= at < counts.size, number >= 0, higher >= 0

  claim (number + higher * product(counts)) / span % count == number / span % count

  decreases counts.size

  spec last = counts.size - 1
  if at == last {
    shifts_quotient(number, higher * count, span)
  } else {
    ignores_higher_digits(counts[..last], at, number, higher * max(counts[last], 1))
  }
}

proof fn has_digits(digits: [Int], counts: [Int]) {
  spec number = number_with(digits, counts)

  require digits.size == counts.size, every at, digit in digits { 0 <= digit < counts[at] }

  claim 0 <= number < product(counts) and digits_of(number, counts) == digits

  if digits.size > 0 {
    spec last = digits.size - 1
    spec lower = number_with(digits[..last], counts[..last])
    has_digits(digits[..last], counts[..last])
    shifts_quotient(lower, digits[last], product(counts[..last]))
    prove every at in 0..last { digits_of(number, counts)[at] == digits[at] } by {
      ignores_higher_digits(counts[..last], at, lower, digits[last])
    }
  }
}

proof fn ways_divide(whole: [Slot], left: [Slot], counts: [Int]) {
  require whole.size == left.size == counts.size
  require every at, count in counts {
    count >= 1 and count * left[at].value.size == whole[at].value.size
  }

  claim product(counts) * ways(left) == ways(whole)

  if counts.size > 0 {
    spec last = counts.size - 1
    ways_divide(whole[..last], left[..last], counts[..last])
  }
}
