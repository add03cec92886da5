// Items that are bought in several sizes, or by weight.
import server/scenarios
import ./tool { expect_report, january_legend }

test "choosing a bag of another size doesn't move the index" with scenarios {
  rows = """
    2024-01-05,rice,2kg,1,1200
    2024-01-20,rice,5kg,1,2200
    2024-02-20,rice,5kg,1,2200
    2024-03-05,rice,2kg,1,1200
    """
  report = """
    Your prices were unchanged from 2024-01 to 2024-03.

    Month    Spent  Items  Index  12 months  Change  Prices  Quantity  Other
    2024-01  3,400      1  100.0                  0       0         0      0
    2024-02  2,200      1  100.0             -1,200       0    -1,200      0
    2024-03  1,200      1  100.0             -2,200       0    -2,200      0

    {january_legend}

    No package was seen to shrink.
    """
  expect_report(rows, "--min-shared 1", report)
}

test "two close sizes that both stay on sale are priced apart" with scenarios {
  rows = """
    2024-01-01,eggs,10個,1,260
    2024-01-01,rice,5kg,1,2200
    2024-01-05,milk,1L,8,1600
    2024-01-10,milk,900ml,1,270
    2024-02-01,eggs,10個,1,260
    2024-02-01,rice,5kg,1,2200
    2024-02-05,milk,1L,1,200
    2024-02-10,milk,900ml,8,2160
    2024-03-01,eggs,10個,1,260
    2024-03-01,rice,5kg,1,2200
    2024-03-10,milk,900ml,4,1080
    2024-04-01,eggs,10個,1,260
    2024-04-01,rice,5kg,1,2200
    2024-04-05,milk,1L,4,800
    """
  report = """
    Your prices were unchanged from 2024-01 to 2024-04.

    Month    Spent  Items  Index  12 months  Change  Prices  Quantity  Other
    2024-01  4,330      3  100.0                  0       0         0      0
    2024-02  4,820      3  100.0               +490       0      +490      0
    2024-03  3,540      3  100.0               -790       0      -790      0
    2024-04  3,260      3  100.0             -1,070       0    -1,070      0

    {january_legend}

    No package was seen to shrink.
    """
  expect_report(rows, "", report)
}

test "a rise in one size's price is weighted by the spending on that size" with scenarios {
  rows = """
    2024-01-01,eggs,10個,1,260
    2024-01-01,milk,1L,1,240
    2024-01-05,rice,2kg,1,1200
    2024-01-20,rice,5kg,1,2200
    2024-02-01,eggs,10個,1,260
    2024-02-01,milk,1L,1,240
    2024-02-05,rice,2kg,3,3600
    2024-02-20,rice,5kg,1,2420
    2024-03-01,eggs,10個,1,260
    2024-03-01,milk,1L,1,240
    2024-03-20,rice,5kg,2,4840
    """
  report = """
    Your prices rose 7.2% from 2024-01 to 2024-03.

    Month    Spent  Items  Index  12 months  Change  Prices  Quantity  Other
    2024-01  3,900      3  100.0                  0       0         0      0
    2024-02  6,520      3  105.9             +2,620    +362    +2,258      0
    2024-03  5,340      3  107.2             +1,440    +359    +1,081      0

    {january_legend}

    No package was seen to shrink.
    """
  expect_report(rows, "", report)
}

test "moving to a smaller size that isn't listed as shrunk is no change of price" with scenarios {
  rows = """
    2024-01-01,eggs,10個,1,260
    2024-01-01,rice,5kg,1,2200
    2024-01-01,tofu,300g,1,90
    2024-01-10,milk,1L,4,960
    2024-02-01,eggs,10個,1,260
    2024-02-01,rice,5kg,1,2200
    2024-02-01,tofu,300g,1,90
    2024-02-10,milk,1L,4,960
    2024-03-01,eggs,10個,1,260
    2024-03-01,rice,5kg,1,2200
    2024-03-01,tofu,300g,1,90
    2024-03-10,milk,500ml,4,600
    2024-04-01,eggs,10個,1,260
    2024-04-01,rice,5kg,1,2200
    2024-04-01,tofu,300g,1,90
    2024-04-10,milk,500ml,4,600
    """
  report = """
    Your prices were unchanged from 2024-01 to 2024-04.

    Month    Spent  Items  Index  12 months  Change  Prices  Quantity  Other
    2024-01  3,510      4  100.0                  0       0         0      0
    2024-02  3,510      4  100.0                  0       0         0      0
    2024-03  3,150      4  100.0               -360       0      -360      0
    2024-04  3,150      4  100.0               -360       0      -360      0

    {january_legend}

    No package was seen to shrink.
    """
  expect_report(rows, "", report)
}

test "several sizes are one item, which is only shared through a size that both months bought"
    with scenarios {
  rows = """
    2024-01-01,eggs,10個,1,260
    2024-01-01,milk,1L,1,240
    2024-01-07,beer,350ml,1,215
    2024-01-08,beer,350ml,1,215
    2024-01-09,beer,350ml,1,215
    2024-01-10,beer,350ml,1,215
    2024-01-11,beer,500ml,1,285
    2024-01-12,beer,2100ml,1,1150
    2024-02-01,eggs,10個,1,260
    2024-02-01,milk,1L,1,240
    2024-02-10,beer,2100ml,1,1150
    2024-02-11,beer,500ml,1,285
    2024-02-12,beer,350ml,1,215
    2024-03-10,beer,350ml,1,215
    2024-03-11,beer,500ml,1,285
    2024-03-12,beer,2100ml,1,1150
    2024-04-01,eggs,10個,1,260
    2024-04-01,milk,1L,1,240
    2024-04-10,beer,135ml,1,120
    """
  report = """
    Your prices were unchanged from 2024-01 to 2024-02.

    Month    Spent  Items    Index  12 months  Change  Prices  Quantity  Other
    2024-01  2,795      3    100.0                  0       0         0      0
    2024-02  2,150      3    100.0               -645       0      -645      0
    2024-03  1,650      1  unrated
    2024-04    620      3  unrated

    {january_legend}
    A month is unrated unless it shares at least 3 items with a rated month.

    No package was seen to shrink.
    """
  expect_report(rows, "", report)
}

test "meat that's sold by weight has one unit price at every size" with scenarios {
  rows = """
    2024-01-01,eggs,10個,1,260
    2024-01-01,milk,1L,1,240
    2024-01-10,pork,310g,1,620
    2024-01-20,pork,455g,1,910
    2024-02-01,eggs,10個,1,260
    2024-02-01,milk,1L,1,240
    2024-02-10,pork,520g,1,1040
    2024-03-01,eggs,10個,1,260
    2024-03-01,milk,1L,1,240
    2024-03-10,pork,280g,1,616
    2024-04-01,eggs,10個,1,260
    2024-04-01,milk,1L,1,240
    2024-04-10,pork,605g,1,1331
    """
  report = """
    Your prices rose 7.0% from 2024-01 to 2024-04.

    Month    Spent  Items  Index  12 months  Change  Prices  Quantity  Other
    2024-01  2,030      3  100.0                  0       0         0      0
    2024-02  1,540      3  100.2               -490      +3      -493      0
    2024-03  1,116      3  106.5               -914     +69      -983      0
    2024-04  1,831      3  107.0               -199    +120      -319      0

    {january_legend}

    No package was seen to shrink.
    """
  expect_report(rows, "", report)
}
