
930532801 15429 29 2 6168
