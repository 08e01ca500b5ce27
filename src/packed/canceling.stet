// Finds the factor that all of the integers share with a denominator, and takes it out.

part of packed

// Divides all the integers by the greatest factor that they share with `multiple`, and returns it.
internal fn Pairs.cancel(edit self, take multiple: Integer) -> Integer {
  proved require multiple.value() > 0
  spec numbers = (old self).numbers()
  claim result.value() == shared_factor(numbers, (old multiple).value())
  claim are_multiples(numbers, result.value(), @numbers())

  // The first few pairs nearly always settle it, and dividing shows whether they did. If they
  // didn't, it shows where to look next. Looking twice as far each time keeps the tries few.
  var common = one(), sample_size = 16
  var guess = @factor_of_sample(multiple, 0, sample_size)
  proof smaller_denominator_serves(numbers, (old multiple).value(), guess.value())
  spec whole = shared_factor(numbers, (old multiple).value())
  while not is_one(guess) {
    invariant guess.value() > 0 and sample_size >= 0 and (sample_size > 0 or @numbers().size == 0)
    invariant common.value() > 0 and are_multiples(numbers, common.value(), @numbers())
    invariant whole == common.value() * shared_factor(@numbers(), guess.value())
    decreases guess.value()

    spec before = @numbers()
    spec guessed = guess.value()

    way = @way_to_divide(guess)
    if @try_divide(guess, way) is some(index) {
      sample_size = min(2 * sample_size, @size())
      guess = @factor_of_sample(guess, index, sample_size)
      proof guess_improves(before, index, way.divisor(guessed), guessed, guess.value())
    } else if way is :shift(twos) {
      (common, guess) = (common.shl(twos), guess.shr(twos))
      proof factor_comes_out(before, guessed, power(2, twos), @numbers(), guess.value())
    } else {
      proof factor_comes_out(before, guessed, guessed, @numbers(), 1)
      return common.mul(guess)
    }
  }

  proof one_shares_nothing(@numbers())
  common
}

// Returns the greatest factor that `multiple` shares with up to `count` pairs, from `start` on.
fn Pairs.factor_of_sample(self, take multiple: Integer, start: Size, count: Size) -> Integer {
  spec numbers = @numbers()
  spec shared = shared_factor(numbers, (old multiple).value())
  proved require multiple.value() > 0
  claim result.value() > 0
    and divides(result.value(), (old multiple).value())
    and divides(shared, result.value())
  claim if count > 0 and 2 * start < numbers.size { divides_pair(result.value(), numbers, start) }

  spec whole = multiple.value()
  proof shared_factor_divides(numbers, whole)
  var common = multiple
  for index in start..min(start + count, @size()) {
    invariant common.value() > 0
      and divides(common.value(), whole)
      and divides(shared, common.value())
    invariant index <= start or divides_pair(common.value(), numbers, start)

    proof one_divides_all(numbers)
    if is_one(common) { break }
    (x, y) = @at(index)
    spec before = common.value()
    common = gcd(gcd(common, x), y)

    proof common_factor_divides(x.value(), y.value(), before)
    proof divides_common_factor(shared, x.value(), y.value(), before)
    proof if index > start { pair_divides_in_turn(common.value(), before, numbers, start) }
  }

  common
}
