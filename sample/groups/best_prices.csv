instrument,best_bid,best_ask
ABC,10.06,10.31
XYZ,10.10,10.20
