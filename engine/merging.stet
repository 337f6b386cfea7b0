// What it means to merge a list of values, and the proof that their order makes no difference. None
// of this is compiled. Throughout, none stands for a refusal, or for a merge that panics.

pub spec fn merge_of<V>(values: [V?], merge: fn(V, V) -> V?) -> V? {
  if values.size == 0 { return none }
  last = values[values.size - 1]
  if values.size == 1 {
    last
  } else {
    merge_two(merge_of(values[..values.size - 1], merge), last, merge)
  }
}

spec fn merge_two<V>(a: V?, b: V?, merge: fn(V, V) -> V?) -> V? { merge(try a, try b) }

spec fn is_orderless<V>(merge: fn(V, V) -> V?) -> Bool {
  every a: V? {
    every b: V? {
      identical(merge_two(a, b, merge), merge_two(b, a, merge)) and every c: V? {
        identical(
          merge_two(merge_two(a, b, merge), c, merge),
          merge_two(a, merge_two(b, c, merge), merge),
        )
      }
    }
  }
}

pub proof fn order_is_irrelevant<V: Equal>(values: [V?], reordered: [V?], merge: fn(V, V) -> V?) {
  require is_orderless(merge), is_permutation(values, reordered)
  decreases values.size
  claim identical(merge_of(values, merge), merge_of(reordered, merge))

  if values.size > 1 and reordered.find(values[values.size - 1]) is some(at) {
    any_can_go_last(reordered, at, merge)
    order_is_irrelevant(values[..values.size - 1], reordered.without(at), merge)
  }
}

proof fn any_can_go_last<V>(values: [V?], at: Int, merge: fn(V, V) -> V?) {
  require is_orderless(merge), values.size > 1, 0 <= at < values.size
  decreases values.size
  claim identical(
    merge_of(values, merge),
    merge_two(merge_of(values.without(at), merge), values[at], merge),
  )

  if at < values.size - 1 and values.size > 2 {
    any_can_go_last(values[..values.size - 1], at, merge)
  }
}
