kind,id,network,card,reference,date,time
authorization,a1,visa,4111111111111111,order-1,2027-01-15,09:00:00
authorization,a2,visa,4012888888881881,order-2,2027-01-15,10:00:00
reversal,r1,visa,4111111111111111,order-1,2027-01-19,08:30:00
authorization,a3,visa,4111111111111111,order-1,2027-01-19,08:30:05
clearing,c1,visa,4111111111111111,order-1,2027-01-21,18:00:00
clearing,c2,visa,4012888888881881,order-2,2027-01-21,18:00:00
