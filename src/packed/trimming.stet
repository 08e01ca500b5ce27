// Drops the top words that no number needs, so that the same pairs always have the same words.

part of packed

// Builds Pairs from numbers of `width` words, without the top words that none of them needs.
fn trimmed(take words: List<u64>, width: Size) -> Pairs {
  proved require is_packed(words, width)
  claim result.numbers() == unpacked(words, width)

  spec original = words
  spec numbers = unpacked(words, width)
  bits = bits_needed(words, width)
  kept = width_for(bits)
  proof numbers_fit_their_words(words, width)
  if kept < width {
    count = words.size / width
    proof division_is_unique(words.size, width, numbers.size, 0)
    for index in 0..count {
      invariant words[width * index..] == original[width * index..]
      invariant unpacked(words[..kept * index], kept) == numbers[..index]

      spec number = original[width * index..width * index + width]
      proof number_at(original, width, count, index)
      proof bits_fit(numbers[index], kept)
      proof narrowing_keeps_number(number, kept)
      move_narrower(edit words, width * index, kept * index, kept)
    }

    words.truncate(kept * count)
  }

  Pairs { words, bits }
}

// Moves the lowest `kept` words of a number down the list.
inline fn move_narrower(edit words: [u64], from: Int, to: Int, kept: Size) {
  proved require kept > 0, 0 <= to <= from <= words.size - kept
  claim words[..to] == (old words)[..to] and words[from + kept..] == (old words)[from + kept..]
  claim words[to..to + kept] == with_top_flipped((old words)[from..from + kept])

  for i in 0..kept { words[to + i] = words[from + i] }

  words[to + kept - 1] ^= top_bit  // This adds the narrower bias.
}

// Finds the highest bit that differs from its number's sign.
fn bits_needed(words: [u64], width: Size) -> Size {
  proved require is_packed(words, width)
  claim result == most_bits(unpacked(words, width))

  var highest = 0, used: u64 = 0  // The highest word that's used so far, and which of its bits are.
  for index in 0..words.size / width {
    invariant 64 * highest + used.bit_width() == most_bits(unpacked(words[..width * index], width))

    number = words[width * index..][..width]
    (at, word) = leading_word(number, highest)
    prove (used | word).bit_width() == max(used.bit_width(), word.bit_width())
    (highest, used) = (at, if at > highest { word } else { used | word })
  }

  64 * highest + used.bit_width()
}

// Returns the place of the highest word that differs from the number's sign, and the bits that do.
// It looks no lower than `lowest`.
inline fn leading_word(number: [u64], lowest: Int) -> (Int, u64) {
  proved require 0 <= lowest < number.size
  claim lowest <= result.0 < number.size and (result.0 == lowest or result.1 != 0)
  claim signed_bits(unbiased(number)) <= 64 * result.0 + result.1.bit_width()
  claim result.1 == 0 or signed_bits(unbiased(number)) == 64 * result.0 + result.1.bit_width()

  top = number[number.size - 1]
  sign_fill = (top >> 63) -% 1
  prove sign_fill == if top < top_bit { u64.max_value() } else { 0 }
  var at = number.size - 1, word = top ^ top_bit ^ sign_fill
  while at > lowest and word == 0 {
    invariant lowest <= at < number.size and word == size_words(number)[at]

    at -= 1
    word = number[at] ^ sign_fill
  }

  proof value_of_size_words(number)
  proof bits_from_leading_word(size_words(number), at)
  (at, word)
}
