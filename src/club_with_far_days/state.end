
4242438050 17019 27 2 5995
