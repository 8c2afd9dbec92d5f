# Some of the rooms of office.plan, to go before or after it.
room Store room: 0,0 3000,3000
room Archive: 17000,12000 22000,20000
room Canteen: 22000,0 36000,0 36000,4000 33000,4000 33000,10000 22000,10000 limit 18000 limit-closed 30000
