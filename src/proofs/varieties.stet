// Shows that the varieties' numbers follow the verdicts.
part of varieties

spec fn split_for(numbering: Numbering, splits: [Split]) -> Split {
  if numbering.split is some(at) and at < splits.size { splits[at] } else { Split {} }
}

spec fn is_numbered(
  product: Int,
  by_product: [Numbering],
  splits: [Split],
  product_of: [u32],
) -> Bool {
  numbering = by_product.get(product) else return false
  (if numbering.split is some(at) { at < splits.size })
    and numbering.first + split_for(numbering, splits).count() <= product_of.size
    and every variety in Int(numbering.first)
        ..numbering.first + split_for(numbering, splits).count() {
          product_of[variety] == product
        }
}

spec fn Split.follows(self, verdict: Verdict) -> Bool {
  opaque
  (not verdict.history.is_empty() or @first_sizes.is_empty()) and every a in verdict.history {
    0 <= @variety(a) < @count()
      and every b in verdict.history { (@variety(a) == @variety(b)) == verdict.pools(a, b) }
  }
}

spec fn Varieties.follow_verdicts(self) -> Bool {
  @verdicts.size == @by_product.size
    and @shrinks == @verdicts.flat_map(verdict => verdict.shrinks)
    and every product, verdict in @verdicts {
      split_for(@by_product[product], @splits).follows(verdict)
    }
}

proof fn verdict_decides(
  varieties: Varieties,
  all: Journal,
  product: Int,
  a: Purchase,
  b: Purchase,
) {
  require varieties.follow_verdicts(), 0 <= product < varieties.verdicts.size
  require varieties.verdicts[product].is_of(all, product), all.has(product, a), all.has(product, b)
  claim varieties.product_of.get(varieties.variety(product, a)) == product
  claim (varieties.variety(product, a) == varieties.variety(product, b))
    == varieties.verdicts[product].pools(a, b)

  unfold varieties.variety(product, a)
  unfold varieties.variety(product, b)
  unfold split_for(varieties.by_product[product], varieties.splits)
    .follows(varieties.verdicts[product])
  prove is_numbered(product, varieties.by_product, varieties.splits, varieties.product_of)
}

proof fn verdicts_decide(varieties: Varieties, all: Journal) {
  require varieties.follow_verdicts(), varieties.verdicts.size == all.products.size
  require every product, verdict in varieties.verdicts { verdict.is_of(all, product) }
  claim varieties.are_of(all)

  prove every product, verdict in varieties.verdicts {
    every a: Purchase {
      every b: Purchase {
        if all.has(product, a) and all.has(product, b) {
          varieties.product_of.get(varieties.variety(product, a)) == product
            and (varieties.variety(product, a) == varieties.variety(product, b))
              == verdict.pools(a, b)
        }
      }
    }
  } by {
    verdict_decides(varieties, all, product, a, b)
  }
}
