station,working_docks
Lavapiés,5
Ópera,4
Nuevos Ministerios,3
