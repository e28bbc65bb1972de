station,bikes
Lavapiés,0
Ópera,3
Nuevos Ministerios,2
