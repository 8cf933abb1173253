age 1: 76
age 2: 87
age 3: 95
age 4: 102
age 5: 109
age 6: 115
age 7: 121
age 8: 127
