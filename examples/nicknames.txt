// Kept from year to year
Michigan State = Sparty, MSU
Gonzaga = Zags
North Carolina = UNC, Tar Heels
Connecticut = UConn, Huskies
