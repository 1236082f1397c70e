
3736635814 8109 10 2 6215
