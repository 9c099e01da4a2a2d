// Lemmas about any list. This has no "pub module" line, so the package's users can't import it.

pub proof fn filters_commute<T: Exact>(items: [T], f: fn(T) -> Bool, g: fn(T) -> Bool) {
  claim identical(items.filter(f).filter(g), items.filter(g).filter(f))

  if items.size > 0 { filters_commute(items[..items.size - 1], f, g) }
}

pub proof fn no_item_is_above_the_sum<T: Exact>(items: [T], f: fn(T) -> Int) {
  require every item in items { f(item) >= 0 }
  claim items.sum(f) >= 0
  claim every item in items { f(item) <= items.sum(f) }
}
