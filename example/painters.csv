painter,from,to
Reza Abbasi,1587,1635
Mu'in Musavvir,1635,1697
Workshop of the bazaar,1885,1945
