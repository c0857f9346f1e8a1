id,painter,year,month,day,weekday,calendar
M-1,Reza Abbasi,۴۵,,,,
M-2,Mu'in Musavvir,1082,Shawwal,15,Monday,
M-3,Workshop of the bazaar,310,5,1,Friday,
M-4,Workshop of the bazaar,20,,,,
M-5,Reza Abbasi,1039,رمضان,12,دوشنبه,
M-6,,1210,7,,,
