
4253639072 8364 16 2 3960
