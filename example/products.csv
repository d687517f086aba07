name,demand,margin,protected,shelf,width
Cola,120,0.40,,Colas,20
Diet cola,80,0.42,,Colas,10
Own-brand cola,45,0.30,,Colas,40
Lemonade,50,0.35,,Other drinks,10
Cloudy lemonade,15,0.55,,Other drinks,10
Ginger beer,12,0.60,,Other drinks,7
Still water,20,0.10,yes,Other drinks,18
