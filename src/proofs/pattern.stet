// Why a pattern's layers, and then its clauses, are true of every count.
part of pattern

// Whether the layers take every count to its place in `usual`, which repeats.
spec fn repeats(layers: [Layer], usual: [Form?]) -> Bool {
  usual.size > 0 and every count: Size { leads_to(layers, count, usual[count % usual.size]) }
}

proof fn divides_multiple(number: Int, divisor: Int) {
  require number > 0, divisor > 0, number % divisor == 0
  claim number * 10 % divisor == 0

  division_is_unique(number * 10, divisor, number / divisor * 10, 0)
}

proof fn remainder_of_remainder(count: Int, fine: Int, coarse: Int) {
  require count >= 0, fine > 0, coarse > 0, fine % coarse == 0
  claim count % fine % coarse == count % coarse
}

// A layer of differences takes a count from its place in `usual` to its place in `actual`.
proof fn one_more_layer(beneath: [Layer], top: Layer, usual: [Form?], actual: [Form?], count: Int) {
  require are_differences(top.overrides, usual, actual, actual.size)
  require 0 <= place(count, top.modulus) < actual.size
  require leads_to(beneath, count, usual[place(count, top.modulus) % usual.size])
  claim leads_to(beneath + [top], count, actual[place(count, top.modulus)])
}

proof fn finer_layer(beneath: [Layer], top: Layer, usual: [Form?], finer: [Form?]) {
  require repeats(beneath, usual), are_differences(top.overrides, usual, finer, finer.size)
  require top.modulus is some(modulus) and modulus == finer.size
  require finer.size > 0, finer.size % usual.size == 0
  claim repeats(beneath + [top], finer)
  prove every count: Size { leads_to(beneath + [top], count, finer[count % finer.size]) } by {
    remainder_of_remainder(count, finer.size, usual.size)
    one_more_layer(beneath, top, usual, finer, count)
  }
}

// The clauses for one more layer add the counts that it moves to the form, and take away those that
// it moves from it.
proof fn still_agree(before: [Clause], after: [Clause], layers: [Layer], form: Form) {
  require layers.size > 0, agree(before, layers[..layers.size - 1], form)
  require every count: Size {
    top = layers[layers.size - 1]
    at = place(count, top.modulus)
    say_chosen(after, count)
      == (not top.moves(at, form, false)
        and (top.moves(at, form, true) or say_chosen(before, count)))
  }

  claim agree(after, layers, form)
}
