
3621141867 7973 12 2 6117
