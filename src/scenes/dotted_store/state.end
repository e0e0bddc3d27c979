
6358605 9788 18 2 4100
