name,price,weight,space,waterproofing,shop
Palace 6,450,5.2,9,5000,Big Outdoors
Soggy 2,220,2.1,2.8,1500,Tent Barn
Ridge 2,199.99,1.9,2.8,3000,Big Outdoors
Feather 1,380,0.85,1.9,1200,Gram Counters
Bargain 2,40,3,2.5,1000,Tent Barn
Anvil 4,470,7.5,6,4000,Tent Barn
Ridge 2 (green),199.99,1.9,2.8,3000,Tent Barn
Mystery 3,150,,4,2000,Tent Barn
