station,time,rental,return,nothing
Lavapiés,08:00,0.50,0.10,0.40
Lavapiés,08:01,0.60,0.10,0.30
Lavapiés,08:02,0.70,0.05,0.25
Lavapiés,08:03,0.70,0.05,0.25
Lavapiés,08:04,0.60,0.10,0.30
Lavapiés,08:05,0.40,0.20,0.40
Ópera,08:00,0.30,0.20,0.50
Ópera,08:01,0.40,0.30,0.30
Ópera,08:02,0.40,0.40,0.20
Ópera,08:03,0.35,0.40,0.25
Ópera,08:04,0.30,0.30,0.40
Ópera,08:05,0.20,0.30,0.50
Nuevos Ministerios,08:00,0.05,0.40,0.55
Nuevos Ministerios,08:01,0.05,0.50,0.45
Nuevos Ministerios,08:02,0.10,0.70,0.20
Nuevos Ministerios,08:03,0.10,0.80,0.10
Nuevos Ministerios,08:04,0.10,0.70,0.20
Nuevos Ministerios,08:05,0.20,0.50,0.30
