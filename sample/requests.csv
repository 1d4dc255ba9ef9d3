juror,week
Ana Diaz,1
Bo Chen,2
Cy Okafor,1
Dee Novak,1
Eli Stone,5
Fay Moss,5
Gus Hale,9
