// Facts about whole numbers, for the proofs that no weight is ever rounded. None of this runs.
pub spec fn divides(factor: Int, number: Int) -> Bool {
  factor > 0 and number >= 0 and number % factor == 0
}

pub proof fn of_multiple(factor: Int, times: Int) {
  require factor > 0, times >= 0
  claim divides(factor, times * factor) and times * factor / factor == times
}

// Adding a multiple of one number to another keeps any factor that they share.
pub proof fn of_sum(factor: Int, first: Int, second: Int, times: Int) {
  require divides(factor, first), divides(factor, second), times >= 0
  claim divides(factor, first + second * times)
}

// Dividing by one factor is exact, and leaves the other.
pub proof fn of_quotient(rest: Int, factor: Int, number: Int) {
  require rest > 0, factor > 0, divides(rest * factor, number)
  claim divides(factor, number) and number / factor * factor == number
  claim divides(rest, number) and divides(rest, number / factor)
}

pub proof fn quotients_add(factor: Int, whole: Int, times: Int, extra: Int) {
  require divides(factor, whole), times >= 0, extra >= 0
  claim (times * whole + extra) / factor == times * (whole / factor) + extra / factor
}
