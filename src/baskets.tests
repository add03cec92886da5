import random
import ./plain
import ./samples

// Returns the real baskets, in the plain version's form.
fn baskets_of(rows: Str, job_count: Size = 1) -> List<plain.Basket> {
  product_of = samples.varieties_of(rows).product_of
  samples.baskets_of(rows, job_count).map(basket => {
    lines = List.filled_by(basket.varieties.size, at => plain.Line {
      product: product_of[basket.varieties[at]],
      variety: basket.varieties[at],
      yen: basket.lines[at].yen,
      log_price: basket.lines[at].log_price,
    })

    expect basket.product_count == lines.chunks_by(line => line.product).size
    plain.Basket { lines, priced: basket.priced }
  })
}

test "the baskets are the plain version's to the bit, however the work is divided" (seed: u32) {
  var rng = random.new(seed)
  rows = samples.odd_rows(edit rng)
  expect baskets_of(rows, rng.between(1, 5)) == plain.baskets(samples.entries(rows))
}

test "a size's unit price in a month is all that was paid over all that was bought" {
  rows = """
    2024-03-09,rice,2kg,1,1000
    2024-01-05,rice,5kg,2,4000
    2024-02-10,gas,,,8000
    2024-03-01,milk,1L,2,500
    2024-01-25,rice,2000g,1,2000
    2024-01-26,rice,5000g,1,3500
    """
  small_rice = plain.Line { product: 1, variety: 1, yen: 2000.0, log_price: 0.0 }
  large_rice = plain.Line { product: 1, variety: 2, yen: 7500.0, log_price: F64(0.5).ln() }
  milk = plain.Line { product: 0, variety: 0, yen: 500.0, log_price: F64(0.25).ln() }
  expect baskets_of(rows) == [
    plain.Basket { lines: [small_rice, large_rice], priced: 9500 },
    plain.Basket {},
    plain.Basket {
      lines: [milk, plain.Line { ..small_rice, yen: 1000.0, log_price: F64(0.5).ln() }],
      priced: 1500,
    },
  ]
}

type Few = Int where 1 <= it <= 999

test "the same unit price is the very same number, whatever was bought" (
  yen: Few,
  grams: Few,
  times: Few,
  count: Few,
) {
  both = baskets_of("""
    2024-01-01,pork,{grams}g,1,{yen}
    2024-02-01,pork,{grams * times}g,{count},{yen * times * count}
    2024-02-02,pork,{grams}g,{times},{yen * times}
    """)
  expect not both[1].lines.is_empty()
  for line in both[1].lines { expect line.log_price == both[0].lines[0].log_price }
}
