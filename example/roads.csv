road,joins,status,build_cost,open_cost,crosses
River,,existing,0,4000,C1;C2;C3;C4
Falls,River,existing,0,7000,C5;C6;C7
Ridge,River,existing,0,9000,B1;B2;B3;B4
Upper Ridge,Ridge,proposed,60000,8000,B5;B6
Lookout,Upper Ridge,proposed,35000,5000,A7;A8
Elk Creek,River,existing,0,6000,D1;E1;E2;E3
Cedar Flat,Elk Creek,proposed,85000,10000,E4;E5;E6;E7
