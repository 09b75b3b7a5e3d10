volume,last_leaf
ka,3
kha,2
