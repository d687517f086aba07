name,demand,margin,protected
Cola,120,0.40,
Diet cola,80,0.42,
Own-brand cola,45,0.30,
Lemonade,50,0.35,
Cloudy lemonade,15,0.55,
Ginger beer,12,0.60,
Still water,20,0.10,yes
