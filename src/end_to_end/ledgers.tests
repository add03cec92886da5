// Ledgers that the tests of several subjects use.

// Three staples, at a percentage of their first prices.
pub fn staples(month: Str, percent: Int) -> Text {
  """
    {month}-05,rice,5kg,1,{20 * percent}
    {month}-05,milk,1L,4,{8 * percent}
    {month}-05,eggs,10個,1,{2 * percent}

    """
}

pub fn three_years() -> Text {
  staples("2022-01", 100)
    + staples("2023-01", 110)
    + staples("2024-01", 121)
    + "2023-08-01,milk,1L,1,900\n2024-01-20,rice,5kg,1,2420\n2023-01-31,coupon,,,-100\n"
}

const example: [u8] = embed "../../example.csv"

pub fn example_with(rows: Str) -> Text { "{example.utf8_lossy()}{rows}" }

pub const categorized = """
  date,item,size,count,yen,費目
  2024-01-10,米,5kg,1,2000,主食
  2024-01-10,パン,6枚,4,600,主食
  2024-01-10,牛乳,1L,5,1000,乳製品
  2024-01-10,ヨーグルト,450g,2,316,乳製品
  2024-01-10,みかん,1kg,2,1000,
  2024-01-10,電気,,,9000,光熱
  2024-02-10,米,5kg,1,2200,主食
  2024-02-10,パン,6枚,2,300,菓子
  2024-02-10,牛乳,1L,5,1050,乳製品
  2024-02-10,ヨーグルト,450g,2,316,
  2024-02-10,みかん,1kg,2,1300,
  2024-02-10,電気,,,9500,光熱
  2024-03-10,パン,6枚,30,4800,菓子
  2024-03-10,ホテル,,,20000,旅行
  2024-04-10,米,5kg,1,2600,主食
  2024-04-10,パン,6枚,4,680,主食
  2024-04-10,牛乳,1L,6,1140,乳製品
  2024-04-10,ヨーグルト,400g,3,474,
  2024-04-10,電気,,,7000,光熱
  2024-04-10,値引,,,-100,主食
  """

// The battery's second month is unrated, and the mikan's isn't.
pub const one_offs = """
  2024-01-05,rice,5kg,1,2000
  2024-01-05,eggs,10個,2,500
  2024-01-05,milk,1L,4,800
  2024-02-05,rice,5kg,1,2200
  2024-02-05,eggs,10個,2,550
  2024-02-05,milk,1L,4,880
  2024-04-05,rice,5kg,1,2400
  2024-04-05,eggs,10個,2,600
  2024-04-05,milk,1L,4,960
  2024-02-10,fridge,1台,1,150000
  2024-02-12,battery,4本,1,440
  2024-03-20,battery,4本,1,460
  2024-02-15,mikan,1kg,1,550
  2024-04-15,mikan,1kg,1,600
  """

// Two pairs of months, which have no item in common.
pub const unlinked = """
  2024-01-05,rice,5kg,1,2000
  2024-01-05,milk,1L,1,200
  2024-01-05,eggs,10個,1,300
  2024-02-05,rice,5kg,1,2200
  2024-02-05,milk,1L,1,220
  2024-02-05,eggs,10個,1,330
  2024-03-05,bread,6枚,1,200
  2024-03-05,tea,2L,1,100
  2024-03-05,tofu,300g,1,100
  2024-04-05,bread,6枚,1,190
  2024-04-05,tea,2L,1,95
  2024-04-05,tofu,300g,1,95
  """
