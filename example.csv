date,item,size,count,yen
2023-01-03,米,5kg,1,1980
2023-01-05,牛乳,1L,6,1188
2023-01-08,卵,10個,3,684
2023-01-12,ヨーグルト,450g,3,474
2023-01-15,豚こま,969g,1,1240
2023-01-20,みかん,1kg,2,960
2023-01-27,ガス代,,,7445
2023-02-03,米,5kg,1,1980
2023-02-05,牛乳,1L,6,1188
2023-02-08,卵,10個,2,496
2023-02-12,ヨーグルト,450g,3,474
2023-02-15,豚こま,610g,1,781
2023-02-20,みかん,1kg,2,960
2023-02-27,ガス代,,,7681
2023-03-03,米,5kg,1,1980
2023-03-05,牛乳,1L,7,1386
2023-03-08,卵,10個,2,556
2023-03-12,ヨーグルト,450g,3,474
2023-03-15,豚こま,866g,1,1108
2023-03-27,ガス代,,,6374
2023-04-03,米,5kg,1,1980
2023-04-05,牛乳,1L,7,1526
2023-04-08,卵,10個,3,894
2023-04-12,ヨーグルト,450g,3,474
2023-04-15,豚こま,654g,1,837
2023-04-27,ガス代,,,5334
2023-05-03,米,5kg,1,1980
2023-05-05,牛乳,1L,6,1308
2023-05-08,卵,10個,2,616
2023-05-12,ヨーグルト,450g,5,790
2023-05-15,豚こま,733g,1,938
2023-05-27,ガス代,,,4439
2023-06-03,米,5kg,1,1980
2023-06-05,牛乳,1L,6,1308
2023-06-08,卵,10個,2,616
2023-06-12,ヨーグルト,400g,4,632
2023-06-15,豚こま,748g,1,957
2023-06-20,なす,1袋,4,792
2023-06-27,ガス代,,,3790
2023-07-03,米,5kg,1,1980
2023-07-05,牛乳,1L,5,1090
2023-07-08,卵,10個,4,1192
2023-07-12,ヨーグルト,400g,4,632
2023-07-15,豚こま,943g,1,1301
2023-07-20,なす,1袋,3,594
2023-07-27,ガス代,,,3359
2023-08-02,牛乳,1L,1,218
2023-08-11,帰省の新幹線,,,28400
2023-08-27,ガス代,,,2327
2023-09-03,米,5kg,1,1980
2023-09-05,牛乳,1L,6,1308
2023-09-08,卵,10個,2,596
2023-09-12,ヨーグルト,400g,4,632
2023-09-15,豚こま,743g,1,1025
2023-09-20,なす,1袋,2,396
2023-09-27,ガス代,,,3280
2023-10-03,米,5kg,2,4360
2023-10-05,牛乳,1L,7,1526
2023-10-08,卵,10個,2,576
2023-10-12,ヨーグルト,400g,4,632
2023-10-15,豚こま,893g,1,1232
2023-10-27,ガス代,,,4059
2023-11-03,米,5kg,2,4360
2023-11-05,牛乳,1L,6,1308
2023-11-08,卵,10個,3,864
2023-11-12,ヨーグルト,400g,4,632
2023-11-15,豚こま,906g,1,1250
2023-11-20,みかん,1kg,2,1040
2023-11-27,ガス代,,,5320
2023-12-03,米,5kg,2,4360
2023-12-05,牛乳,1L,8,1744
2023-12-08,卵,10個,2,556
2023-12-12,ヨーグルト,400g,3,474
2023-12-15,豚こま,756g,1,1043
2023-12-20,みかん,1kg,2,1040
2023-12-27,ガス代,,,6622
2024-01-03,米,5kg,2,4360
2024-01-05,牛乳,1L,5,1090
2024-01-08,卵,10個,2,536
2024-01-12,ヨーグルト,400g,4,632
2024-01-15,豚こま,920g,1,1270
2024-01-20,みかん,1kg,2,1040
2024-01-27,ガス代,,,7465
