growth_table,age,volume
fir,20,40
fir,40,220
fir,60,420
fir,80,580
fir,100,690
fir,150,840
fir,200,900
cedar,20,20
cedar,40,130
cedar,60,290
cedar,80,440
cedar,100,560
cedar,150,760
cedar,200,880
pine,20,25
pine,40,120
pine,60,220
pine,80,300
pine,100,350
pine,150,410
pine,200,420
