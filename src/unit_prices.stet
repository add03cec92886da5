// Compares two periods directly, on one product's varieties alone.
import ./baskets { Basket, Line }
import ./parts { SharedYen }

// A period's months, as if they were one. It has a line for each variety that any of them bought.
pub type Pool { lines: Map<u32, Line> = Map() }

pub fn Pool.new() -> Pool { Pool {} }

pub fn Pool.add(edit self, month: Basket) {
  for at, variety in month.varieties {
    line = month.lines[at]
    @lines[variety] = if @lines.get(variety) is some(so_far) { pooled(so_far, line) } else { line }
  }
}

// The unit price is all the yen over all that was bought. Amounts are measured by what they'd have
// cost at the first price, so that two equal prices pool to the very same one.
fn pooled(first: Line, second: Line) -> Line {
  yen = first.yen + second.yen
  amount = first.yen + second.yen * (first.log_price - second.log_price).exp()
  Line { yen, log_price: first.log_price + (yen / amount).ln() }
}

// Returns the logarithm of the change in each product's unit price, or none if the periods share
// none of its varieties. `product_of` has each variety's product.
pub fn changes(earlier: Pool, later: Pool, product_of: [u32], product_count: Size) -> List<F64?> {
  var spent = List.filled(product_count, SharedYen {})
  for variety, before in earlier.lines {
    spent[product_of[variety]].add(before, later.lines.get(variety) else continue)
  }

  var by_product = List<F64?>.filled(product_count, none)
  for variety, before in earlier.lines {
    (product, after) = (product_of[variety], later.lines.get(variety) else continue)
    by_product[product] = (by_product[product] else 0.0) + spent[product].term(before, after)
  }

  by_product
}
