stand,area,age,growth_table,road,protected
A1,15.7,55,pine,Ridge,no
A2,18.1,35,pine,Ridge,no
A3,11.9,95,pine,Ridge,no
A4,9.7,35,pine,Ridge,no
A5,18.2,25,pine,Upper Ridge,no
A6,15.4,110,pine,Upper Ridge,no
A7,21.3,240,pine,,yes
A8,17.2,110,pine,Lookout,no
B1,12.4,65,pine,Ridge,no
B2,14.7,5,pine,Ridge,no
B3,8.6,55,pine,Ridge,no
B4,14.6,160,pine,Ridge,no
B5,12.9,65,pine,Upper Ridge,no
B6,15.9,45,pine,Upper Ridge,no
B7,24.0,65,pine,Upper Ridge,no
B8,17.5,210,pine,Lookout,no
C1,23.5,35,fir,River,no
C2,17.9,75,fir,River,no
C3,14.3,110,fir,River,no
C4,20.1,240,fir,,yes
C5,10.2,65,fir,Falls,no
C6,15.6,110,fir,Falls,no
C7,15.4,25,fir,Falls,no
C8,15.9,130,fir,Falls,no
D1,12.9,110,fir,River,no
D2,18.8,85,fir,River,no
D3,15.3,130,fir,River,no
D4,12.1,320,fir,,yes
D5,15.8,55,fir,Falls,no
D6,9.1,65,fir,Falls,no
D7,9.1,35,fir,Falls,no
D8,24.0,95,fir,Falls,no
E1,21.2,65,fir,Elk Creek,no
E2,20.0,110,fir,Elk Creek,no
E3,16.7,210,fir,Elk Creek,no
E4,13.0,45,fir,Elk Creek,no
E5,18.5,35,cedar,Cedar Flat,no
E6,19.2,5,cedar,Cedar Flat,no
E7,12.7,65,cedar,Cedar Flat,no
E8,19.1,75,cedar,Cedar Flat,no
F1,16.2,400,fir,,yes
F2,22.2,160,fir,Elk Creek,no
F3,16.2,55,fir,Elk Creek,no
F4,9.5,35,fir,Elk Creek,no
F5,13.8,210,cedar,Cedar Flat,no
F6,22.9,65,cedar,Cedar Flat,no
F7,14.0,130,cedar,Cedar Flat,no
F8,16.4,35,cedar,Cedar Flat,no
