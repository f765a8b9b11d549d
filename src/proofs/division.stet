// Lemmas on division, for numbers that are read as digits in mixed radix.

pub proof fn divides_in_turn(number: Int, a: Int, b: Int) {
  require number >= 0, a >= 1, b >= 1
  claim number / a / b == number / (a * b)
}

pub proof fn shifts_quotient(number: Int, higher: Int, span: Int) {
  require number >= 0, higher >= 0, span >= 1
  claim (number + higher * span) / span == number / span + higher
  claim (number + higher * span) % span == number % span
}
