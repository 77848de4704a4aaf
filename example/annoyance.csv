level_db,percent_annoyed
40,1
45,9
50,18
55,27
60,36
65,46
70,56
