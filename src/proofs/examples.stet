// What the loops that look for telling counts have found so far.
part of examples

// Whether the list has the edges of each telling run that ends below `end`.
spec fn has_edges(edges: [Int], forms: [Form?], end: Int) -> Bool {
  every last in 0..end {
    every first in 0..=last {
      if is_telling_run(forms, first, last) {
        edges.has(first) and (last == forms.size - 1 or edges.has(last))
      }
    }
  }
}

spec fn has_run(forms: [Form?], form: Form?, length: Int, below: Int) -> Bool {
  any end in 0..below { is_run(forms, end + 1 - length, end) and forms[end] == form }
}

spec fn has_exceptions(counts: [Int], forms: [Form?], layers: [pattern.Layer]) -> Bool {
  every layer in layers {
    every exception in layer.overrides { has_exception(counts, forms, exception, layer.modulus) }
  }
}

spec fn has_exception(counts: [Int], forms: [Form?], exception: Override, modulus: Int?) -> Bool {
  every count in 0..forms.size {
    if is_edge_of(forms, exception, modulus, count) { counts.has(count) }
  }
}

// Once enough counts have been found, no later one is among the first few.
proof fn chosen_no_less_often(forms: [Form?], form: Form?, modulus: Int, count: Int) {
  require count >= 0, modulus > 0
  claim every later in count + 1..forms.size {
    if later % modulus == count % modulus {
      times_chosen(forms, form, modulus, count)
        <= times_chosen(forms, form, modulus, later - modulus)
    }
  }

  prove every later in count + 1..forms.size {
    if later % modulus == count % modulus {
      times_chosen(forms, form, modulus, count)
        <= times_chosen(forms, form, modulus, later - modulus)
    }
  } by {
    chosen_since(forms, form, modulus, count, later)
  }
}

proof fn chosen_since(forms: [Form?], form: Form?, modulus: Int, count: Int, later: Int) {
  require 0 <= count < later, modulus > 0, later % modulus == count % modulus
  decreases later
  claim times_chosen(forms, form, modulus, count)
    <= times_chosen(forms, form, modulus, later - modulus)

  if later > count + modulus { chosen_since(forms, form, modulus, count, later - modulus) }
}
