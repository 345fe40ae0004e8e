
3004467153 20699 35 2 5627
