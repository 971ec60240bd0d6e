part of totals

proof fn one_more_part(parts: [Part], done: Int, start: Demand, times: Rational) {
  require 0 <= done < parts.size
  claim every source: Source {
    start.on(source).plus(drawn_by_parts(parts[..done + 1], times, source))
      == start.on(source)
        .plus(drawn_by_parts(parts[..done], times, source))
        .plus(drawn_by_part(parts[done], times, source))
  }
}

proof fn one_more_step(
  book: Book,
  schedule: Schedule,
  at: Int,
  later: [Sourcing],
  sourced: Sourcing,
) {
  require 0 <= at < schedule.steps.size
  claim every source: Source {
    drawn_by_plates(book, schedule.plates, source)
        .plus(drawn_by_steps(schedule.steps[at..], (later + [sourced]).reversed(), source))
      == drawn_by_plates(book, schedule.plates, source)
        .plus(drawn_by_steps(schedule.steps[at + 1..], later.reversed(), source))
        .plus(drawn_by_step(schedule.steps[at], sourced, source))
  }

  prove (later + [sourced]).reversed() == [sourced] + later.reversed()
}

proof fn one_more_amount(amounts: [Amount], done: Int) {
  require 0 <= done < amounts.size, has_each_measure_once(amounts)
  claim size_in(amounts[..done], amounts[done].measure) == zero()
  claim every measure: Measure {
    size_in(amounts[..done + 1], measure)
      == if measure == amounts[done].measure {
        amounts[done].value().size
      } else {
        size_in(amounts[..done], measure)
      }
  }
}

proof fn reordering(amounts: [Amount], sorted: [Amount]) {
  require is_permutation(amounts, sorted), has_each_measure_once(amounts)
  claim has_each_measure_once(sorted)
  claim every measure: Measure { size_in(sorted, measure) == size_in(amounts, measure) }
}
