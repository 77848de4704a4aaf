aircraft,thrust,distance_m,sel_db
turboprop,70,60,91
turboprop,70,300,80.5
turboprop,70,1200,68.5
turboprop,70,3000,58.5
turboprop,70,7600,46
turboprop,100,60,97
turboprop,100,300,86.5
turboprop,100,1200,74.5
turboprop,100,3000,64.5
turboprop,100,7600,52
narrowbody,70,60,100
narrowbody,70,300,89.5
narrowbody,70,1200,77.5
narrowbody,70,3000,67.5
narrowbody,70,7600,55
narrowbody,100,60,106
narrowbody,100,300,95.5
narrowbody,100,1200,83.5
narrowbody,100,3000,73.5
narrowbody,100,7600,61
widebody,70,60,105
widebody,70,300,94.5
widebody,70,1200,82.5
widebody,70,3000,72.5
widebody,70,7600,60
widebody,100,60,111
widebody,100,300,100.5
widebody,100,1200,88.5
widebody,100,3000,78.5
widebody,100,7600,66
