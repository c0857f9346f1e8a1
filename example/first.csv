id,painter,year,month,day,weekday,calendar
A,Mu'in Musavvir,1082,Shawwal,15,Sunday,
B,Reza Abbasi,45,,,,
C,Workshop of the bazaar,1320,,,,
