instrument,best_bid,best_ask
ABC,10.12,10.17
XYZ,200.7,200.5
