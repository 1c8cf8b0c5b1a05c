// Finds the cheapest of many choices without trying most of them. It keeps halving whichever range
// of them has the best prospect, until that's a single choice.

// The choices at positions `first` to `last`, and the best that any of them might give.
data Prospect<T> { first: Size, last: Size, answer: T, cost: F64 }

fn is_better<T>(a: Prospect<T>, b: Prospect<T>) -> Bool { (a.cost, a.first) < (b.cost, b.first) }

// The cheapest answer that any choice gives, from the first such choice. `best_case` gets the two
// ends of a range. It has to return an answer that no choice there can beat, or none if they all
// give none, and for a range of one choice it has to return that choice's own.
pub fn find<Choice: Plain, T: Plain + Equal>(
  choices: [Choice],
  best_case: fn(Choice, Choice) -> T?,
  cost: fn(T) -> F64,
) -> T? {
  claim if result is some(answer) {
    any choice in choices { best_case(choice, choice) == answer }
  }

  var prospects = Heap<Prospect<T>>(), ranges: List<(Int, Int)> = [(0, choices.size - 1)]
  loop {
    for (first, last) in ranges {
      answer = best_case(choices[first], choices[last]) else continue
      prospects.push(Prospect { first, last, answer, cost: cost(answer) }, is_better)
    }

    best = try prospects.pop(is_better)
    if best.first == best.last { return best.answer }
    middle = (best.first + best.last) / 2
    ranges = [(best.first, middle), (middle + 1, best.last)]
  }
}
