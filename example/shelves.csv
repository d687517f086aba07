shelf,space,least
Colas,45,
Other drinks,36,3
