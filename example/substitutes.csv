from,to,chance
Cola,Diet cola,0.30
Cola,Own-brand cola,0.35
Diet cola,Cola,0.25
Diet cola,Still water,0.15
Own-brand cola,Cola,0.55
Own-brand cola,Lemonade,0.15
Lemonade,Cloudy lemonade,0.50
Lemonade,Own-brand cola,0.20
Cloudy lemonade,Lemonade,0.50
Cloudy lemonade,Ginger beer,0.25
Ginger beer,Cloudy lemonade,0.40
