// Shows that the varieties' numbers follow the verdicts.
part of varieties

spec fn split_for(numbering: Numbering, splits: [Split]) -> Split {
  if numbering.split is some(at) and at < splits.size { splits[at] } else { Split {} }
}

spec fn is_numbered(
  product: Int,
  by_product: [Numbering],
  splits: [Split],
  product_of: [u32],
) -> Bool {
  numbering = by_product.get(product) else return false
  (if numbering.split is some(at) { at < splits.size })
    and numbering.first + split_for(numbering, splits).count() <= product_of.size
    and every variety in Int(numbering.first)
        ..numbering.first + split_for(numbering, splits).count() {
          product_of[variety] == product
        }
}

spec fn Split.follows(self, verdict: Verdict) -> Bool {
  opaque
  (not verdict.history.is_empty() or @first_sizes.is_empty()) and every a in verdict.history {
    0 <= @variety(a) < @count()
      and every b in verdict.history { (@variety(a) == @variety(b)) == verdict.pools(a, b) }
  }
}

spec fn Varieties.follow_verdicts(self) -> Bool {
  @verdicts.size == @by_product.size
    and @shrinks == @verdicts.flat_map(verdict => verdict.shrinks)
    and every product, verdict in @verdicts {
      split_for(@by_product[product], @splits).follows(verdict)
    }
}

proof fn verdicts_decide(varieties: Varieties, all: Journal) {
  require varieties.follow_verdicts(), varieties.verdicts.size == all.products.size
  require every product, verdict in varieties.verdicts { verdict.is_of(all, product) }
  claim varieties.are_of(all)
}

spec fn is_named(shrinks: [Shrink], amount: Int) -> Bool {
  any shrink in shrinks {
    shrink.before.amount() == amount or shrink.after.amount() == amount
  }
}
