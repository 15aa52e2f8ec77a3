game,away,home,inning,half,play,outs,bases,runs,batter,runner,pitcher,fielder
1,Otters,Herons,1,top,flyout,1,,0,Maya,,Sam,Tess
1,Otters,Herons,1,top,flyout,2,,0,Theo,,Sam,Tess
1,Otters,Herons,1,top,single,2,1,0,Priya,,Sam,
1,Otters,Herons,1,top,strikeout,3,1,0,Jonah,,Sam,
1,Otters,Herons,1,bottom,single,0,1,0,Sam,,Maya,
1,Otters,Herons,1,bottom,single,0,12,0,Noor,,Maya,
1,Otters,Herons,1,bottom,groundout,2,3,0,Felix,,Maya,Wren
1,Otters,Herons,1,bottom,strikeout,3,3,0,Imani,,Maya,
1,Otters,Herons,2,top,walk,0,1,0,Luz,,Sam,
1,Otters,Herons,2,top,groundout,1,2,0,Kenji,,Sam,Rosa
1,Otters,Herons,2,top,groundout,2,3,0,Ada,,Sam,Tess
1,Otters,Herons,2,top,groundout,3,3,0,Omar,,Sam,Dev
1,Otters,Herons,2,bottom,strikeout,1,,0,Cal,,Maya,
1,Otters,Herons,2,bottom,strikeout,2,,0,Rosa,,Maya,
1,Otters,Herons,2,bottom,strikeout,3,,0,Dev,,Maya,
1,Otters,Herons,3,top,groundout,1,,0,Wren,,Noor,Dev
1,Otters,Herons,3,top,walk,1,1,0,Maya,,Noor,
1,Otters,Herons,3,top,single,1,13,0,Theo,,Noor,
1,Otters,Herons,3,top,single,1,12,1,Priya,,Noor,
1,Otters,Herons,3,top,walk,1,123,0,Jonah,,Noor,
1,Otters,Herons,3,top,error,1,13,2,Luz,,Noor,Dev
1,Otters,Herons,3,top,strikeout,2,13,0,Kenji,,Noor,
1,Otters,Herons,3,top,strikeout,3,13,0,Ada,,Noor,
1,Otters,Herons,3,bottom,groundout,1,,0,Tess,,Theo,Wren
1,Otters,Herons,3,bottom,strikeout,2,,0,Hugo,,Theo,
1,Otters,Herons,3,bottom,walk,2,1,0,Sam,,Theo,
1,Otters,Herons,3,bottom,flyout,3,1,0,Noor,,Theo,Luz
1,Otters,Herons,4,top,strikeout,1,,0,Omar,,Noor,
1,Otters,Herons,4,top,groundout,2,,0,Wren,,Noor,Tess
1,Otters,Herons,4,top,single,2,1,0,Maya,,Noor,
1,Otters,Herons,4,top,groundout,3,1,0,Theo,,Noor,Dev
1,Otters,Herons,4,bottom,strikeout,1,,0,Felix,,Theo,
1,Otters,Herons,4,bottom,walk,1,1,0,Imani,,Theo,
1,Otters,Herons,4,bottom,walk,1,12,0,Cal,,Theo,
1,Otters,Herons,4,bottom,single,1,13,1,Rosa,,Theo,
1,Otters,Herons,4,bottom,strikeout,2,13,0,Dev,,Theo,
1,Otters,Herons,4,bottom,groundout,3,13,0,Tess,,Theo,Ada
1,Otters,Herons,5,top,triple,0,3,0,Priya,,Felix,
1,Otters,Herons,5,top,single,0,1,1,Jonah,,Felix,
1,Otters,Herons,5,top,steal,0,2,0,Luz,Jonah,Felix,
1,Otters,Herons,5,top,walk,0,12,0,Luz,,Felix,
1,Otters,Herons,5,top,walk,0,123,0,Kenji,,Felix,
1,Otters,Herons,5,top,walk,0,123,1,Ada,,Felix,
1,Otters,Herons,5,top,groundout,1,23,1,Omar,,Felix,Dev
1,Otters,Herons,5,top,single,1,1,2,Wren,,Felix,
1,Otters,Herons,5,bottom,strikeout,1,,0,Hugo,,Priya,
1,Otters,Herons,5,bottom,walk,1,1,0,Sam,,Priya,
1,Otters,Herons,5,bottom,groundout,2,2,0,Noor,,Priya,Omar
1,Otters,Herons,5,bottom,wild_pitch,2,3,0,Felix,,Priya,
1,Otters,Herons,5,bottom,hit_by_pitch,2,13,0,Felix,,Priya,
1,Otters,Herons,5,bottom,groundout,3,13,0,Imani,,Priya,Luz
1,Otters,Herons,6,top,strikeout,1,,0,Maya,,Felix,
1,Otters,Herons,6,top,groundout,2,,0,Theo,,Felix,Cal
1,Otters,Herons,6,top,groundout,3,,0,Priya,,Felix,Rosa
1,Otters,Herons,6,bottom,strikeout,1,,0,Cal,,Priya,
1,Otters,Herons,6,bottom,groundout,2,,0,Rosa,,Priya,Wren
1,Otters,Herons,6,bottom,strikeout,3,,0,Dev,,Priya,
2,Herons,Foxes,1,top,groundout,1,,0,Sam,,Zoe,Anya
2,Herons,Foxes,1,top,groundout,2,,0,Noor,,Zoe,June
2,Herons,Foxes,1,top,hit_by_pitch,2,1,0,Felix,,Zoe,
2,Herons,Foxes,1,top,hit_by_pitch,2,12,0,Imani,,Zoe,
2,Herons,Foxes,1,top,single,2,13,1,Cal,,Zoe,
2,Herons,Foxes,1,top,wild_pitch,2,2,1,Rosa,,Zoe,
2,Herons,Foxes,1,top,double,2,2,1,Rosa,,Zoe,
2,Herons,Foxes,1,top,groundout,3,2,0,Dev,,Zoe,June
2,Herons,Foxes,1,bottom,strikeout,1,,0,Zoe,,Sam,
2,Herons,Foxes,1,bottom,walk,1,1,0,Mateo,,Sam,
2,Herons,Foxes,1,bottom,error,1,12,0,Ivy,,Sam,Hugo
2,Herons,Foxes,1,bottom,steal,1,13,0,Eli,Mateo,Sam,
2,Herons,Foxes,1,bottom,strikeout,2,13,0,Eli,,Sam,
2,Herons,Foxes,1,bottom,strikeout,3,13,0,Anya,,Sam,
2,Herons,Foxes,2,top,single,0,1,0,Tess,,Zoe,
2,Herons,Foxes,2,top,home_run,0,,2,Hugo,,Zoe,
2,Herons,Foxes,2,top,walk,0,1,0,Sam,,Zoe,
2,Herons,Foxes,2,top,walk,0,12,0,Noor,,Zoe,
2,Herons,Foxes,2,top,caught_stealing,1,1,0,Felix,Sam,Zoe,Anya
2,Herons,Foxes,2,top,flyout,2,1,0,Felix,,Zoe,Beck
2,Herons,Foxes,2,top,groundout,3,1,0,Imani,,Zoe,June
2,Herons,Foxes,2,bottom,groundout,1,,0,Kofi,,Sam,Dev
2,Herons,Foxes,2,bottom,strikeout,2,,0,June,,Sam,
2,Herons,Foxes,2,bottom,groundout,3,,0,Ravi,,Sam,Hugo
2,Herons,Foxes,3,top,walk,0,1,0,Cal,,Mateo,
2,Herons,Foxes,3,top,caught_stealing,1,,0,Rosa,Cal,Mateo,Beck
2,Herons,Foxes,3,top,groundout,2,,0,Rosa,,Mateo,Kofi
2,Herons,Foxes,3,top,groundout,3,,0,Dev,,Mateo,Ravi
2,Herons,Foxes,3,bottom,groundout,1,,0,Beck,,Noor,Tess
2,Herons,Foxes,3,bottom,groundout,2,,0,Zoe,,Noor,Hugo
2,Herons,Foxes,3,bottom,strikeout,3,,0,Mateo,,Noor,
2,Herons,Foxes,4,top,walk,0,1,0,Tess,,Mateo,
2,Herons,Foxes,4,top,home_run,0,,2,Hugo,,Mateo,
2,Herons,Foxes,4,top,flyout,1,,0,Sam,,Mateo,Ravi
2,Herons,Foxes,4,top,strikeout,2,,0,Noor,,Mateo,
2,Herons,Foxes,4,top,flyout,3,,0,Felix,,Mateo,Ravi
2,Herons,Foxes,4,bottom,strikeout,1,,0,Ivy,,Noor,
2,Herons,Foxes,4,bottom,strikeout,2,,0,Eli,,Noor,
2,Herons,Foxes,4,bottom,flyout,3,,0,Anya,,Noor,Rosa
2,Herons,Foxes,5,top,error,0,1,0,Imani,,Ivy,Ravi
2,Herons,Foxes,5,top,groundout,1,2,0,Cal,,Ivy,Beck
2,Herons,Foxes,5,top,caught_stealing,2,,0,Rosa,Imani,Ivy,Kofi
2,Herons,Foxes,5,top,walk,2,1,0,Rosa,,Ivy,
2,Herons,Foxes,5,top,wild_pitch,2,2,0,Dev,,Ivy,
2,Herons,Foxes,5,top,groundout,3,2,0,Dev,,Ivy,June
2,Herons,Foxes,5,bottom,strikeout,1,,0,Kofi,,Felix,
2,Herons,Foxes,5,bottom,strikeout,2,,0,June,,Felix,
2,Herons,Foxes,5,bottom,walk,2,1,0,Ravi,,Felix,
2,Herons,Foxes,5,bottom,strikeout,3,1,0,Beck,,Felix,
2,Herons,Foxes,6,top,walk,0,1,0,Tess,,Ivy,
2,Herons,Foxes,6,top,double,0,2,1,Hugo,,Ivy,
2,Herons,Foxes,6,top,error,0,13,0,Sam,,Ivy,June
2,Herons,Foxes,6,top,single,0,12,1,Noor,,Ivy,
2,Herons,Foxes,6,top,error,0,123,0,Felix,,Ivy,Beck
2,Herons,Foxes,6,top,flyout,1,123,0,Imani,,Ivy,Anya
2,Herons,Foxes,6,top,single,1,13,2,Cal,,Ivy,
2,Herons,Foxes,6,top,single,1,13,1,Rosa,,Ivy,
2,Herons,Foxes,6,top,groundout,2,2,1,Dev,,Ivy,Ravi
2,Herons,Foxes,6,top,groundout,3,2,0,Tess,,Ivy,Kofi
2,Herons,Foxes,6,bottom,walk,0,1,0,Zoe,,Felix,
2,Herons,Foxes,6,bottom,hit_by_pitch,0,12,0,Mateo,,Felix,
2,Herons,Foxes,6,bottom,flyout,1,12,0,Ivy,,Felix,Rosa
2,Herons,Foxes,6,bottom,groundout,3,2,0,Eli,,Felix,Tess
3,Foxes,Comets,1,top,single,0,1,0,Zoe,,Nia,
3,Foxes,Comets,1,top,walk,0,12,0,Mateo,,Nia,
3,Foxes,Comets,1,top,wild_pitch,0,23,0,Ivy,,Nia,
3,Foxes,Comets,1,top,groundout,1,3,1,Ivy,,Nia,Yara
3,Foxes,Comets,1,top,groundout,2,,1,Eli,,Nia,Amir
3,Foxes,Comets,1,top,strikeout,3,,0,Anya,,Nia,
3,Foxes,Comets,1,bottom,home_run,0,,1,Nia,,Zoe,
3,Foxes,Comets,1,bottom,double,0,2,0,Owen,,Zoe,
3,Foxes,Comets,1,bottom,walk,0,12,0,Mei,,Zoe,
3,Foxes,Comets,1,bottom,walk,0,123,0,Luca,,Zoe,
3,Foxes,Comets,1,bottom,double,0,23,2,Skye,,Zoe,
3,Foxes,Comets,1,bottom,flyout,1,23,0,Amir,,Zoe,Anya
3,Foxes,Comets,1,bottom,passed_ball,1,3,1,Bea,,Zoe,June
3,Foxes,Comets,1,bottom,error,1,1,1,Bea,,Zoe,Kofi
3,Foxes,Comets,2,top,groundout,1,,0,Kofi,,Nia,Finn
3,Foxes,Comets,2,top,groundout,2,,0,June,,Nia,Skye
3,Foxes,Comets,2,top,hit_by_pitch,2,1,0,Ravi,,Nia,
3,Foxes,Comets,2,top,wild_pitch,2,2,0,Beck,,Nia,
3,Foxes,Comets,2,top,strikeout,3,2,0,Beck,,Nia,
3,Foxes,Comets,2,bottom,walk,0,1,0,Finn,,Zoe,
3,Foxes,Comets,2,bottom,strikeout,1,1,0,Yara,,Zoe,
3,Foxes,Comets,2,bottom,walk,1,12,0,Nia,,Zoe,
3,Foxes,Comets,2,bottom,steal,1,13,0,Owen,Finn,Zoe,
3,Foxes,Comets,2,bottom,flyout,2,13,0,Owen,,Zoe,Kofi
3,Foxes,Comets,2,bottom,strikeout,3,13,0,Mei,,Zoe,
3,Foxes,Comets,3,top,strikeout,1,,0,Zoe,,Owen,
3,Foxes,Comets,3,top,groundout,2,,0,Mateo,,Owen,Skye
3,Foxes,Comets,3,top,strikeout,3,,0,Ivy,,Owen,
3,Foxes,Comets,3,bottom,single,0,1,0,Luca,,Mateo,
3,Foxes,Comets,3,bottom,passed_ball,0,2,0,Skye,,Mateo,Beck
3,Foxes,Comets,3,bottom,walk,0,12,0,Skye,,Mateo,
3,Foxes,Comets,3,bottom,groundout,1,23,0,Amir,,Mateo,June
3,Foxes,Comets,3,bottom,groundout,2,3,1,Bea,,Mateo,Kofi
3,Foxes,Comets,3,bottom,wild_pitch,2,,1,Finn,,Mateo,
3,Foxes,Comets,3,bottom,flyout,3,,0,Finn,,Mateo,Kofi
3,Foxes,Comets,4,top,groundout,1,,0,Eli,,Owen,Finn
3,Foxes,Comets,4,top,walk,1,1,0,Anya,,Owen,
3,Foxes,Comets,4,top,walk,1,12,0,Kofi,,Owen,
3,Foxes,Comets,4,top,single,1,13,1,June,,Owen,
3,Foxes,Comets,4,top,single,1,12,1,Ravi,,Owen,
3,Foxes,Comets,4,top,hit_by_pitch,1,123,0,Beck,,Owen,
3,Foxes,Comets,4,top,single,1,13,2,Zoe,,Owen,
3,Foxes,Comets,4,top,strikeout,2,13,0,Mateo,,Owen,
3,Foxes,Comets,4,top,walk,2,123,0,Ivy,,Owen,
3,Foxes,Comets,4,top,flyout,3,123,0,Eli,,Owen,Amir
3,Foxes,Comets,4,bottom,walk,0,1,0,Yara,,Mateo,
3,Foxes,Comets,4,bottom,single,0,12,0,Nia,,Mateo,
3,Foxes,Comets,4,bottom,single,0,123,0,Owen,,Mateo,
3,Foxes,Comets,4,bottom,single,0,13,2,Mei,,Mateo,
3,Foxes,Comets,4,bottom,single,0,12,1,Luca,,Mateo,
3,Foxes,Comets,4,bottom,groundout,1,23,0,Skye,,Mateo,Ravi
3,Foxes,Comets,4,bottom,wild_pitch,1,3,1,Amir,,Mateo,
3,Foxes,Comets,4,bottom,error,1,1,1,Amir,,Mateo,Anya
3,Foxes,Comets,5,top,double,0,2,0,Anya,,Mei,
3,Foxes,Comets,5,top,caught_stealing,1,,0,Kofi,Anya,Mei,Finn
3,Foxes,Comets,5,top,flyout,2,,0,Kofi,,Mei,Skye
3,Foxes,Comets,5,top,single,2,1,0,June,,Mei,
3,Foxes,Comets,5,top,error,2,13,0,Ravi,,Mei,Finn
3,Foxes,Comets,5,top,walk,2,123,0,Beck,,Mei,
3,Foxes,Comets,5,top,single,2,123,1,Zoe,,Mei,
3,Foxes,Comets,5,top,error,2,13,2,Mateo,,Mei,Bea
3,Foxes,Comets,5,top,walk,2,123,0,Ivy,,Mei,
3,Foxes,Comets,5,top,single,2,13,2,Eli,,Mei,
3,Foxes,Comets,5,bottom,flyout,1,,0,Bea,,Ivy,June
3,Foxes,Comets,5,bottom,walk,1,1,0,Finn,,Ivy,
3,Foxes,Comets,5,bottom,steal,1,2,0,Yara,Finn,Ivy,
3,Foxes,Comets,5,bottom,wild_pitch,1,3,0,Yara,,Ivy,
3,Foxes,Comets,5,bottom,wild_pitch,1,,1,Yara,,Ivy,
3,Foxes,Comets,5,bottom,groundout,2,,0,Yara,,Ivy,June
3,Foxes,Comets,5,bottom,flyout,3,,0,Nia,,Ivy,June
3,Foxes,Comets,6,top,groundout,1,,0,Anya,,Mei,Bea
3,Foxes,Comets,6,top,walk,1,1,0,Kofi,,Mei,
3,Foxes,Comets,6,top,single,1,13,0,June,,Mei,
3,Foxes,Comets,6,top,walk,1,123,0,Ravi,,Mei,
3,Foxes,Comets,6,top,groundout,2,23,1,Beck,,Mei,Yara
3,Foxes,Comets,6,top,single,2,13,1,Zoe,,Mei,
3,Foxes,Comets,6,top,groundout,3,13,0,Mateo,,Mei,Yara
3,Foxes,Comets,6,bottom,walk,0,1,0,Owen,,Ivy,
3,Foxes,Comets,6,bottom,strikeout,1,1,0,Mei,,Ivy,
3,Foxes,Comets,6,bottom,wild_pitch,1,2,0,Luca,,Ivy,
3,Foxes,Comets,6,bottom,steal,1,3,0,Luca,Owen,Ivy,
3,Foxes,Comets,6,bottom,single,1,1,1,Luca,,Ivy,
4,Comets,Otters,1,top,groundout,1,,0,Nia,,Maya,Omar
4,Comets,Otters,1,top,strikeout,2,,0,Owen,,Maya,
4,Comets,Otters,1,top,flyout,3,,0,Mei,,Maya,Ada
4,Comets,Otters,1,bottom,strikeout,1,,0,Maya,,Nia,
4,Comets,Otters,1,bottom,groundout,2,,0,Theo,,Nia,Skye
4,Comets,Otters,1,bottom,single,2,1,0,Priya,,Nia,
4,Comets,Otters,1,bottom,wild_pitch,2,2,0,Jonah,,Nia,
4,Comets,Otters,1,bottom,strikeout,3,2,0,Jonah,,Nia,
4,Comets,Otters,2,top,walk,0,1,0,Luca,,Maya,
4,Comets,Otters,2,top,flyout,1,1,0,Skye,,Maya,Luz
4,Comets,Otters,2,top,groundout,2,2,0,Amir,,Maya,Omar
4,Comets,Otters,2,top,strikeout,3,2,0,Bea,,Maya,
4,Comets,Otters,2,bottom,single,0,1,0,Luz,,Nia,
4,Comets,Otters,2,bottom,double,0,2,1,Kenji,,Nia,
4,Comets,Otters,2,bottom,flyout,1,2,0,Ada,,Nia,Finn
4,Comets,Otters,2,bottom,single,1,13,0,Omar,,Nia,
4,Comets,Otters,2,bottom,strikeout,2,13,0,Wren,,Nia,
4,Comets,Otters,2,bottom,flyout,3,13,0,Maya,,Nia,Bea
4,Comets,Otters,3,top,flyout,1,,0,Finn,,Theo,Omar
4,Comets,Otters,3,top,walk,1,1,0,Yara,,Theo,
4,Comets,Otters,3,top,single,1,13,0,Nia,,Theo,
4,Comets,Otters,3,top,groundout,2,2,1,Owen,,Theo,Omar
4,Comets,Otters,3,top,flyout,3,2,0,Mei,,Theo,Ada
4,Comets,Otters,3,bottom,error,0,1,0,Theo,,Owen,Yara
4,Comets,Otters,3,bottom,groundout,1,2,0,Priya,,Owen,Finn
4,Comets,Otters,3,bottom,strikeout,2,2,0,Jonah,,Owen,
4,Comets,Otters,3,bottom,strikeout,3,2,0,Luz,,Owen,
4,Comets,Otters,4,top,walk,0,1,0,Luca,,Theo,
4,Comets,Otters,4,top,walk,0,12,0,Skye,,Theo,
4,Comets,Otters,4,top,steal,0,13,0,Amir,Luca,Theo,
4,Comets,Otters,4,top,double,0,2,2,Amir,,Theo,
4,Comets,Otters,4,top,double,0,2,1,Bea,,Theo,
4,Comets,Otters,4,top,strikeout,1,2,0,Finn,,Theo,
4,Comets,Otters,4,top,flyout,2,2,0,Yara,,Theo,Luz
4,Comets,Otters,4,top,steal,2,3,0,Nia,Bea,Theo,
4,Comets,Otters,4,top,walk,2,13,0,Nia,,Theo,
4,Comets,Otters,4,top,walk,2,123,0,Owen,,Theo,
4,Comets,Otters,4,top,strikeout,3,123,0,Mei,,Theo,
4,Comets,Otters,4,bottom,walk,0,1,0,Kenji,,Owen,
4,Comets,Otters,4,bottom,error,0,13,0,Ada,,Owen,Amir
4,Comets,Otters,4,bottom,groundout,1,2,1,Omar,,Owen,Amir
4,Comets,Otters,4,bottom,double,1,2,1,Wren,,Owen,
4,Comets,Otters,4,bottom,strikeout,2,2,0,Maya,,Owen,
4,Comets,Otters,4,bottom,strikeout,3,2,0,Theo,,Owen,
4,Comets,Otters,5,top,error,0,1,0,Luca,,Priya,Kenji
4,Comets,Otters,5,top,flyout,1,1,0,Skye,,Priya,Ada
4,Comets,Otters,5,top,strikeout,2,1,0,Amir,,Priya,
4,Comets,Otters,5,top,groundout,3,1,0,Bea,,Priya,Omar
4,Comets,Otters,5,bottom,walk,0,1,0,Priya,,Mei,
4,Comets,Otters,5,bottom,hit_by_pitch,0,12,0,Jonah,,Mei,
4,Comets,Otters,5,bottom,strikeout,1,12,0,Luz,,Mei,
4,Comets,Otters,5,bottom,groundout,2,23,0,Kenji,,Mei,Skye
4,Comets,Otters,5,bottom,walk,2,123,0,Ada,,Mei,
4,Comets,Otters,5,bottom,walk,2,123,1,Omar,,Mei,
4,Comets,Otters,5,bottom,single,2,123,1,Wren,,Mei,
4,Comets,Otters,5,bottom,single,2,123,1,Maya,,Mei,
4,Comets,Otters,5,bottom,single,2,13,2,Theo,,Mei,
4,Comets,Otters,6,top,groundout,1,,0,Finn,,Priya,Ada
4,Comets,Otters,6,top,walk,1,1,0,Yara,,Priya,
4,Comets,Otters,6,top,walk,1,12,0,Nia,,Priya,
4,Comets,Otters,6,top,walk,1,123,0,Owen,,Priya,
4,Comets,Otters,6,top,walk,1,123,1,Mei,,Priya,
4,Comets,Otters,6,top,walk,1,123,1,Luca,,Priya,
4,Comets,Otters,6,top,flyout,2,123,0,Skye,,Priya,Wren
4,Comets,Otters,6,top,single,2,123,1,Amir,,Priya,
4,Comets,Otters,6,top,error,2,13,2,Bea,,Priya,Ada
4,Comets,Otters,6,top,single,2,13,1,Finn,,Priya,
4,Comets,Otters,6,top,groundout,3,13,0,Yara,,Priya,Omar
4,Comets,Otters,6,bottom,groundout,1,,0,Priya,,Mei,Skye
4,Comets,Otters,6,bottom,strikeout,2,,0,Jonah,,Mei,
4,Comets,Otters,6,bottom,hit_by_pitch,2,1,0,Luz,,Mei,
4,Comets,Otters,6,bottom,strikeout,3,1,0,Kenji,,Mei,
5,Otters,Foxes,1,top,groundout,1,,0,Maya,,Zoe,June
5,Otters,Foxes,1,top,single,1,1,0,Theo,,Zoe,
5,Otters,Foxes,1,top,wild_pitch,1,2,0,Priya,,Zoe,
5,Otters,Foxes,1,top,walk,1,12,0,Priya,,Zoe,
5,Otters,Foxes,1,top,groundout,2,23,0,Jonah,,Zoe,Ravi
5,Otters,Foxes,1,top,groundout,3,23,0,Luz,,Zoe,Kofi
5,Otters,Foxes,1,bottom,single,0,1,0,Zoe,,Maya,
5,Otters,Foxes,1,bottom,single,0,13,0,Mateo,,Maya,
5,Otters,Foxes,1,bottom,error,0,12,1,Ivy,,Maya,Ada
5,Otters,Foxes,1,bottom,single,0,13,1,Eli,,Maya,
5,Otters,Foxes,1,bottom,strikeout,1,13,0,Anya,,Maya,
5,Otters,Foxes,1,bottom,walk,1,123,0,Kofi,,Maya,
5,Otters,Foxes,1,bottom,triple,1,3,3,June,,Maya,
5,Otters,Foxes,2,top,walk,0,1,0,Kenji,,Zoe,
5,Otters,Foxes,2,top,double,0,2,1,Ada,,Zoe,
5,Otters,Foxes,2,top,groundout,1,3,0,Omar,,Zoe,Beck
5,Otters,Foxes,2,top,groundout,2,,1,Wren,,Zoe,Beck
5,Otters,Foxes,2,top,groundout,3,,0,Maya,,Zoe,Beck
5,Otters,Foxes,2,bottom,groundout,1,,0,Ravi,,Maya,Wren
5,Otters,Foxes,2,bottom,groundout,2,,0,Beck,,Maya,Omar
5,Otters,Foxes,2,bottom,walk,2,1,0,Zoe,,Maya,
5,Otters,Foxes,2,bottom,passed_ball,2,2,0,Mateo,,Maya,Ada
5,Otters,Foxes,2,bottom,strikeout,3,2,0,Mateo,,Maya,
5,Otters,Foxes,3,top,strikeout,1,,0,Theo,,Mateo,
5,Otters,Foxes,3,top,error,1,1,0,Priya,,Mateo,June
5,Otters,Foxes,3,top,steal,1,2,0,Jonah,Priya,Mateo,
5,Otters,Foxes,3,top,error,1,1,1,Jonah,,Mateo,Beck
5,Otters,Foxes,3,top,triple,1,3,1,Luz,,Mateo,
5,Otters,Foxes,3,top,strikeout,2,3,0,Kenji,,Mateo,
5,Otters,Foxes,3,top,hit_by_pitch,2,13,0,Ada,,Mateo,
5,Otters,Foxes,3,top,walk,2,123,0,Omar,,Mateo,
5,Otters,Foxes,3,top,walk,2,123,1,Wren,,Mateo,
5,Otters,Foxes,3,top,groundout,3,123,0,Maya,,Mateo,Ravi
5,Otters,Foxes,3,bottom,groundout,1,,0,Ivy,,Theo,Omar
5,Otters,Foxes,3,bottom,flyout,2,,0,Eli,,Theo,Omar
5,Otters,Foxes,3,bottom,walk,2,1,0,Anya,,Theo,
5,Otters,Foxes,3,bottom,single,2,12,0,Kofi,,Theo,
5,Otters,Foxes,3,bottom,steal,2,13,0,June,Anya,Theo,
5,Otters,Foxes,3,bottom,groundout,3,13,0,June,,Theo,Kenji
5,Otters,Foxes,4,top,single,0,1,0,Theo,,Mateo,
5,Otters,Foxes,4,top,passed_ball,0,2,0,Priya,,Mateo,Anya
5,Otters,Foxes,4,top,steal,0,3,0,Priya,Theo,Mateo,
5,Otters,Foxes,4,top,passed_ball,0,,1,Priya,,Mateo,Kofi
5,Otters,Foxes,4,top,single,0,1,0,Priya,,Mateo,
5,Otters,Foxes,4,top,walk,0,12,0,Jonah,,Mateo,
5,Otters,Foxes,4,top,flyout,1,12,0,Luz,,Mateo,Ravi
5,Otters,Foxes,4,top,groundout,2,23,0,Kenji,,Mateo,Anya
5,Otters,Foxes,4,top,flyout,3,23,0,Ada,,Mateo,Kofi
5,Otters,Foxes,4,bottom,flyout,1,,0,Ravi,,Theo,Wren
5,Otters,Foxes,4,bottom,walk,1,1,0,Beck,,Theo,
5,Otters,Foxes,4,bottom,single,1,13,0,Zoe,,Theo,
5,Otters,Foxes,4,bottom,single,1,13,1,Mateo,,Theo,
5,Otters,Foxes,4,bottom,strikeout,2,13,0,Ivy,,Theo,
5,Otters,Foxes,4,bottom,flyout,3,13,0,Eli,,Theo,Ada
5,Otters,Foxes,5,top,flyout,1,,0,Omar,,Ivy,Ravi
5,Otters,Foxes,5,top,single,1,1,0,Wren,,Ivy,
5,Otters,Foxes,5,top,flyout,2,1,0,Maya,,Ivy,Kofi
5,Otters,Foxes,5,top,wild_pitch,2,2,0,Theo,,Ivy,
5,Otters,Foxes,5,top,flyout,3,2,0,Theo,,Ivy,Beck
5,Otters,Foxes,5,bottom,error,0,1,0,Anya,,Priya,Luz
5,Otters,Foxes,5,bottom,flyout,1,1,0,Kofi,,Priya,Luz
5,Otters,Foxes,5,bottom,strikeout,2,1,0,June,,Priya,
5,Otters,Foxes,5,bottom,groundout,3,1,0,Ravi,,Priya,Wren
5,Otters,Foxes,6,top,walk,0,1,0,Priya,,Ivy,
5,Otters,Foxes,6,top,strikeout,1,1,0,Jonah,,Ivy,
5,Otters,Foxes,6,top,error,1,12,0,Luz,,Ivy,Kofi
5,Otters,Foxes,6,top,hit_by_pitch,1,123,0,Kenji,,Ivy,
5,Otters,Foxes,6,top,strikeout,2,123,0,Ada,,Ivy,
5,Otters,Foxes,6,top,walk,2,123,1,Omar,,Ivy,
5,Otters,Foxes,6,top,groundout,3,123,0,Wren,,Ivy,June
5,Otters,Foxes,6,bottom,single,0,1,0,Beck,,Priya,
5,Otters,Foxes,6,bottom,wild_pitch,0,2,0,Zoe,,Priya,
5,Otters,Foxes,6,bottom,error,0,1,1,Zoe,,Priya,Kenji
5,Otters,Foxes,6,bottom,steal,0,2,0,Mateo,Zoe,Priya,
5,Otters,Foxes,6,bottom,strikeout,1,2,0,Mateo,,Priya,
5,Otters,Foxes,6,bottom,caught_stealing,2,,0,Ivy,Zoe,Priya,Ada
5,Otters,Foxes,6,bottom,groundout,3,,0,Ivy,,Priya,Kenji
5,Otters,Foxes,7,top,walk,0,12,0,Maya,,Eli,
5,Otters,Foxes,7,top,groundout,1,23,0,Theo,,Eli,Kofi
5,Otters,Foxes,7,top,single,1,1,2,Priya,,Eli,
5,Otters,Foxes,7,top,strikeout,2,1,0,Jonah,,Eli,
5,Otters,Foxes,7,top,walk,2,12,0,Luz,,Eli,
5,Otters,Foxes,7,top,passed_ball,2,23,0,Kenji,,Eli,June
5,Otters,Foxes,7,top,single,2,1,2,Kenji,,Eli,
5,Otters,Foxes,7,top,triple,2,3,1,Ada,,Eli,
5,Otters,Foxes,7,top,strikeout,3,3,0,Omar,,Eli,
5,Otters,Foxes,7,bottom,double,0,2,1,Eli,,Jonah,
5,Otters,Foxes,7,bottom,flyout,1,2,0,Anya,,Jonah,Ada
5,Otters,Foxes,7,bottom,single,1,13,0,Kofi,,Jonah,
5,Otters,Foxes,7,bottom,groundout,2,2,1,June,,Jonah,Luz
5,Otters,Foxes,7,bottom,single,2,13,0,Ravi,,Jonah,
5,Otters,Foxes,7,bottom,home_run,2,,3,Beck,,Jonah,
5,Otters,Foxes,7,bottom,error,2,1,0,Zoe,,Jonah,Wren
5,Otters,Foxes,7,bottom,walk,2,12,0,Mateo,,Jonah,
5,Otters,Foxes,7,bottom,strikeout,3,12,0,Ivy,,Jonah,
6,Herons,Comets,1,top,walk,0,1,0,Sam,,Nia,
6,Herons,Comets,1,top,walk,0,12,0,Noor,,Nia,
6,Herons,Comets,1,top,wild_pitch,0,23,0,Felix,,Nia,
6,Herons,Comets,1,top,walk,0,123,0,Felix,,Nia,
6,Herons,Comets,1,top,wild_pitch,0,23,1,Imani,,Nia,
6,Herons,Comets,1,top,single,0,1,2,Imani,,Nia,
6,Herons,Comets,1,top,walk,0,12,0,Cal,,Nia,
6,Herons,Comets,1,top,single,0,123,0,Rosa,,Nia,
6,Herons,Comets,1,top,strikeout,1,123,0,Dev,,Nia,
6,Herons,Comets,1,top,groundout,3,23,0,Tess,,Nia,Skye
6,Herons,Comets,1,bottom,strikeout,1,,0,Nia,,Sam,
6,Herons,Comets,1,bottom,single,1,1,0,Owen,,Sam,
6,Herons,Comets,1,bottom,steal,1,2,0,Mei,Owen,Sam,
6,Herons,Comets,1,bottom,flyout,2,2,0,Mei,,Sam,Cal
6,Herons,Comets,1,bottom,walk,2,12,0,Luca,,Sam,
6,Herons,Comets,1,bottom,single,2,13,1,Skye,,Sam,
6,Herons,Comets,1,bottom,flyout,3,13,0,Amir,,Sam,Dev
6,Herons,Comets,2,top,groundout,1,,0,Hugo,,Nia,Skye
6,Herons,Comets,2,top,groundout,2,,0,Sam,,Nia,Finn
6,Herons,Comets,2,top,error,2,1,0,Noor,,Nia,Bea
6,Herons,Comets,2,top,groundout,3,1,0,Felix,,Nia,Finn
6,Herons,Comets,2,bottom,flyout,1,,0,Bea,,Sam,Cal
6,Herons,Comets,2,bottom,flyout,2,,0,Finn,,Sam,Rosa
6,Herons,Comets,2,bottom,single,2,1,0,Yara,,Sam,
6,Herons,Comets,2,bottom,single,2,13,0,Nia,,Sam,
6,Herons,Comets,2,bottom,strikeout,3,13,0,Owen,,Sam,
6,Herons,Comets,3,top,flyout,1,,0,Imani,,Owen,Yara
6,Herons,Comets,3,top,walk,1,1,0,Cal,,Owen,
6,Herons,Comets,3,top,walk,1,12,0,Rosa,,Owen,
6,Herons,Comets,3,top,single,1,13,1,Dev,,Owen,
6,Herons,Comets,3,top,groundout,2,2,1,Tess,,Owen,Finn
6,Herons,Comets,3,top,walk,2,12,0,Hugo,,Owen,
6,Herons,Comets,3,top,flyout,3,12,0,Sam,,Owen,Amir
6,Herons,Comets,3,bottom,home_run,0,,1,Mei,,Noor,
6,Herons,Comets,3,bottom,strikeout,1,,0,Luca,,Noor,
6,Herons,Comets,3,bottom,groundout,2,,0,Skye,,Noor,Cal
6,Herons,Comets,3,bottom,strikeout,3,,0,Amir,,Noor,
6,Herons,Comets,4,top,strikeout,1,,0,Noor,,Owen,
6,Herons,Comets,4,top,walk,1,1,0,Felix,,Owen,
6,Herons,Comets,4,top,single,1,12,0,Imani,,Owen,
6,Herons,Comets,4,top,walk,1,123,0,Cal,,Owen,
6,Herons,Comets,4,top,groundout,3,23,0,Rosa,,Owen,Finn
6,Herons,Comets,4,bottom,walk,0,1,0,Bea,,Noor,
6,Herons,Comets,4,bottom,triple,0,3,1,Finn,,Noor,
6,Herons,Comets,4,bottom,strikeout,1,3,0,Yara,,Noor,
6,Herons,Comets,4,bottom,walk,1,13,0,Nia,,Noor,
6,Herons,Comets,4,bottom,flyout,2,13,0,Owen,,Noor,Tess
6,Herons,Comets,4,bottom,groundout,3,13,0,Mei,,Noor,Hugo
6,Herons,Comets,5,top,single,0,1,0,Dev,,Mei,
6,Herons,Comets,5,top,strikeout,1,1,0,Tess,,Mei,
6,Herons,Comets,5,top,strikeout,2,1,0,Hugo,,Mei,
6,Herons,Comets,5,top,triple,2,3,1,Sam,,Mei,
6,Herons,Comets,5,top,single,2,1,1,Noor,,Mei,
6,Herons,Comets,5,top,flyout,3,1,0,Felix,,Mei,Yara
6,Herons,Comets,5,bottom,single,0,1,0,Luca,,Felix,
6,Herons,Comets,5,bottom,walk,0,12,0,Skye,,Felix,
6,Herons,Comets,5,bottom,groundout,1,23,0,Amir,,Felix,Cal
6,Herons,Comets,5,bottom,single,1,1,2,Bea,,Felix,
6,Herons,Comets,5,bottom,single,1,13,0,Finn,,Felix,
6,Herons,Comets,5,bottom,walk,1,123,0,Yara,,Felix,
6,Herons,Comets,5,bottom,flyout,2,123,0,Nia,,Felix,Tess
6,Herons,Comets,5,bottom,flyout,3,123,0,Owen,,Felix,Tess
6,Herons,Comets,6,top,flyout,1,,0,Imani,,Mei,Amir
6,Herons,Comets,6,top,walk,1,1,0,Cal,,Mei,
6,Herons,Comets,6,top,strikeout,2,1,0,Rosa,,Mei,
6,Herons,Comets,6,top,single,2,12,0,Dev,,Mei,
6,Herons,Comets,6,top,walk,2,123,0,Tess,,Mei,
6,Herons,Comets,6,top,flyout,3,123,0,Hugo,,Mei,Amir
6,Herons,Comets,6,bottom,hit_by_pitch,0,1,0,Mei,,Felix,
6,Herons,Comets,6,bottom,strikeout,1,1,0,Luca,,Felix,
6,Herons,Comets,6,bottom,steal,1,2,0,Skye,Mei,Felix,
6,Herons,Comets,6,bottom,single,1,13,0,Skye,,Felix,
6,Herons,Comets,6,bottom,walk,1,123,0,Amir,,Felix,
6,Herons,Comets,6,bottom,single,1,13,2,Bea,,Felix,
6,Herons,Comets,6,bottom,strikeout,2,13,0,Finn,,Felix,
6,Herons,Comets,6,bottom,walk,2,123,0,Yara,,Felix,
6,Herons,Comets,6,bottom,strikeout,3,123,0,Nia,,Felix,
6,Herons,Comets,7,top,strikeout,1,2,0,Sam,,Luca,
6,Herons,Comets,7,top,double,1,2,1,Noor,,Luca,
6,Herons,Comets,7,top,strikeout,2,2,0,Felix,,Luca,
6,Herons,Comets,7,top,strikeout,3,2,0,Imani,,Luca,
6,Herons,Comets,7,bottom,steal,0,3,0,Owen,Yara,Imani,
6,Herons,Comets,7,bottom,groundout,1,,1,Owen,,Imani,Cal
6,Herons,Comets,7,bottom,walk,1,1,0,Mei,,Imani,
6,Herons,Comets,7,bottom,strikeout,2,1,0,Luca,,Imani,
6,Herons,Comets,7,bottom,single,2,13,0,Skye,,Imani,
6,Herons,Comets,7,bottom,flyout,3,13,0,Amir,,Imani,Hugo
7,Foxes,Otters,1,top,strikeout,1,,0,Zoe,,Maya,
7,Foxes,Otters,1,top,single,1,1,0,Mateo,,Maya,
7,Foxes,Otters,1,top,flyout,2,1,0,Ivy,,Maya,Omar
7,Foxes,Otters,1,top,groundout,3,1,0,Eli,,Maya,Omar
7,Foxes,Otters,1,bottom,single,0,1,0,Maya,,Zoe,
7,Foxes,Otters,1,bottom,walk,0,12,0,Theo,,Zoe,
7,Foxes,Otters,1,bottom,groundout,1,23,0,Priya,,Zoe,Ravi
7,Foxes,Otters,1,bottom,flyout,2,23,0,Jonah,,Zoe,Kofi
7,Foxes,Otters,1,bottom,strikeout,3,23,0,Luz,,Zoe,
7,Foxes,Otters,2,top,single,0,1,0,Anya,,Maya,
7,Foxes,Otters,2,top,wild_pitch,0,2,0,Kofi,,Maya,
7,Foxes,Otters,2,top,error,0,13,0,Kofi,,Maya,Wren
7,Foxes,Otters,2,top,strikeout,1,13,0,June,,Maya,
7,Foxes,Otters,2,top,walk,1,123,0,Ravi,,Maya,
7,Foxes,Otters,2,top,strikeout,2,123,0,Beck,,Maya,
7,Foxes,Otters,2,top,strikeout,3,123,0,Zoe,,Maya,
7,Foxes,Otters,2,bottom,single,0,1,0,Kenji,,Zoe,
7,Foxes,Otters,2,bottom,triple,0,3,1,Ada,,Zoe,
7,Foxes,Otters,2,bottom,strikeout,1,3,0,Omar,,Zoe,
7,Foxes,Otters,2,bottom,wild_pitch,1,,1,Wren,,Zoe,
7,Foxes,Otters,2,bottom,double,1,2,0,Wren,,Zoe,
7,Foxes,Otters,2,bottom,groundout,2,3,0,Maya,,Zoe,Anya
7,Foxes,Otters,2,bottom,strikeout,3,3,0,Theo,,Zoe,
7,Foxes,Otters,3,top,single,0,1,0,Mateo,,Theo,
7,Foxes,Otters,3,top,walk,0,12,0,Ivy,,Theo,
7,Foxes,Otters,3,top,strikeout,1,12,0,Eli,,Theo,
7,Foxes,Otters,3,top,hit_by_pitch,1,123,0,Anya,,Theo,
7,Foxes,Otters,3,top,walk,1,123,1,Kofi,,Theo,
7,Foxes,Otters,3,top,single,1,13,2,June,,Theo,
7,Foxes,Otters,3,top,strikeout,2,13,0,Ravi,,Theo,
7,Foxes,Otters,3,top,error,2,13,1,Beck,,Theo,Omar
7,Foxes,Otters,3,top,error,2,12,1,Zoe,,Theo,Kenji
7,Foxes,Otters,3,bottom,single,0,1,0,Priya,,Mateo,
7,Foxes,Otters,3,bottom,steal,0,2,0,Jonah,Priya,Mateo,
7,Foxes,Otters,3,bottom,groundout,1,3,0,Jonah,,Mateo,Anya
7,Foxes,Otters,3,bottom,single,1,1,1,Luz,,Mateo,
7,Foxes,Otters,3,bottom,strikeout,2,1,0,Kenji,,Mateo,
7,Foxes,Otters,3,bottom,groundout,3,1,0,Ada,,Mateo,June
7,Foxes,Otters,4,top,strikeout,1,,0,Mateo,,Theo,
7,Foxes,Otters,4,top,strikeout,2,,0,Ivy,,Theo,
7,Foxes,Otters,4,top,groundout,3,,0,Eli,,Theo,Omar
7,Foxes,Otters,4,bottom,groundout,1,,0,Omar,,Mateo,June
7,Foxes,Otters,4,bottom,walk,1,1,0,Wren,,Mateo,
7,Foxes,Otters,4,bottom,double,1,2,1,Maya,,Mateo,
7,Foxes,Otters,4,bottom,flyout,2,2,0,Theo,,Mateo,June
7,Foxes,Otters,4,bottom,strikeout,3,2,0,Priya,,Mateo,
7,Foxes,Otters,5,top,groundout,1,,0,Anya,,Priya,Ada
7,Foxes,Otters,5,top,flyout,2,,0,Kofi,,Priya,Wren
7,Foxes,Otters,5,top,single,2,1,0,June,,Priya,
7,Foxes,Otters,5,top,flyout,3,1,0,Ravi,,Priya,Ada
7,Foxes,Otters,5,bottom,strikeout,1,,0,Jonah,,Ivy,
7,Foxes,Otters,5,bottom,strikeout,2,,0,Luz,,Ivy,
7,Foxes,Otters,5,bottom,walk,2,1,0,Kenji,,Ivy,
7,Foxes,Otters,5,bottom,flyout,3,1,0,Ada,,Ivy,Kofi
7,Foxes,Otters,,,called,,,,,,,
8,Comets,Herons,1,top,double,0,2,0,Nia,,Sam,
8,Comets,Herons,1,top,steal,0,3,0,Owen,Nia,Sam,
8,Comets,Herons,1,top,strikeout,1,3,0,Owen,,Sam,
8,Comets,Herons,1,top,double,1,2,1,Mei,,Sam,
8,Comets,Herons,1,top,single,1,1,1,Luca,,Sam,
8,Comets,Herons,1,top,strikeout,2,1,0,Skye,,Sam,
8,Comets,Herons,1,top,strikeout,3,1,0,Amir,,Sam,
8,Comets,Herons,1,bottom,groundout,1,,0,Sam,,Nia,Amir
8,Comets,Herons,1,bottom,error,1,1,0,Noor,,Nia,Skye
8,Comets,Herons,1,bottom,strikeout,2,1,0,Felix,,Nia,
8,Comets,Herons,1,bottom,walk,2,12,0,Imani,,Nia,
8,Comets,Herons,1,bottom,strikeout,3,12,0,Cal,,Nia,
8,Comets,Herons,2,top,strikeout,1,,0,Bea,,Sam,
8,Comets,Herons,2,top,strikeout,2,,0,Finn,,Sam,
8,Comets,Herons,2,top,groundout,3,,0,Yara,,Sam,Tess
8,Comets,Herons,2,bottom,strikeout,1,,0,Rosa,,Nia,
8,Comets,Herons,2,bottom,strikeout,2,,0,Dev,,Nia,
8,Comets,Herons,2,bottom,strikeout,3,,0,Tess,,Nia,
8,Comets,Herons,3,top,strikeout,1,,0,Nia,,Noor,
8,Comets,Herons,3,top,strikeout,2,,0,Owen,,Noor,
8,Comets,Herons,3,top,groundout,3,,0,Mei,,Noor,Dev
8,Comets,Herons,3,bottom,strikeout,1,,0,Hugo,,Owen,
8,Comets,Herons,3,bottom,strikeout,2,,0,Sam,,Owen,
8,Comets,Herons,3,bottom,walk,2,1,0,Noor,,Owen,
8,Comets,Herons,3,bottom,single,2,12,0,Felix,,Owen,
8,Comets,Herons,3,bottom,steal,2,13,0,Imani,Noor,Owen,
8,Comets,Herons,3,bottom,error,2,13,1,Imani,,Owen,Finn
8,Comets,Herons,3,bottom,strikeout,3,13,0,Cal,,Owen,
8,Comets,Herons,4,top,strikeout,1,,0,Luca,,Noor,
8,Comets,Herons,4,top,strikeout,2,,0,Skye,,Noor,
8,Comets,Herons,4,top,single,2,1,0,Amir,,Noor,
8,Comets,Herons,4,top,walk,2,12,0,Bea,,Noor,
8,Comets,Herons,4,top,groundout,3,12,0,Finn,,Noor,Dev
8,Comets,Herons,4,bottom,single,0,1,0,Rosa,,Owen,
8,Comets,Herons,4,bottom,walk,0,12,0,Dev,,Owen,
8,Comets,Herons,4,bottom,flyout,1,12,0,Tess,,Owen,Yara
8,Comets,Herons,4,bottom,single,1,13,1,Hugo,,Owen,
8,Comets,Herons,4,bottom,walk,1,123,0,Sam,,Owen,
8,Comets,Herons,4,bottom,groundout,2,23,1,Noor,,Owen,Skye
8,Comets,Herons,4,bottom,strikeout,3,23,0,Felix,,Owen,
8,Comets,Herons,5,top,strikeout,1,,0,Yara,,Felix,
8,Comets,Herons,5,top,strikeout,2,,0,Nia,,Felix,
8,Comets,Herons,5,top,groundout,3,,0,Owen,,Felix,Dev
8,Comets,Herons,5,bottom,flyout,1,,0,Imani,,Mei,Skye
8,Comets,Herons,5,bottom,single,1,1,0,Cal,,Mei,
8,Comets,Herons,5,bottom,groundout,2,2,0,Rosa,,Mei,Bea
8,Comets,Herons,5,bottom,steal,2,3,0,Dev,Cal,Mei,
8,Comets,Herons,5,bottom,flyout,3,3,0,Dev,,Mei,Yara
8,Comets,Herons,6,top,flyout,1,,0,Mei,,Felix,Hugo
8,Comets,Herons,6,top,single,1,1,0,Luca,,Felix,
8,Comets,Herons,6,top,steal,1,2,0,Skye,Luca,Felix,
8,Comets,Herons,6,top,single,1,1,1,Skye,,Felix,
8,Comets,Herons,6,top,walk,1,12,0,Amir,,Felix,
8,Comets,Herons,6,top,single,1,123,0,Bea,,Felix,
8,Comets,Herons,6,top,passed_ball,1,23,1,Finn,,Felix,Cal
8,Comets,Herons,6,top,single,1,13,1,Finn,,Felix,
8,Comets,Herons,6,top,wild_pitch,1,2,1,Yara,,Felix,
8,Comets,Herons,6,top,walk,1,12,0,Yara,,Felix,
8,Comets,Herons,6,top,passed_ball,1,23,0,Nia,,Felix,Cal
8,Comets,Herons,6,top,strikeout,2,23,0,Nia,,Felix,
8,Comets,Herons,6,top,walk,2,123,0,Owen,,Felix,
8,Comets,Herons,6,top,error,2,13,2,Mei,,Felix,Rosa
8,Comets,Herons,6,top,flyout,3,13,0,Luca,,Felix,Dev
8,Comets,Herons,6,bottom,groundout,1,,0,Tess,,Mei,Bea
8,Comets,Herons,6,bottom,strikeout,2,,0,Hugo,,Mei,
8,Comets,Herons,6,bottom,strikeout,3,,0,Sam,,Mei,
9,Otters,Comets,1,top,double,0,2,0,Maya,,Nia,
9,Otters,Comets,1,top,strikeout,1,2,0,Theo,,Nia,
9,Otters,Comets,1,top,wild_pitch,1,3,0,Priya,,Nia,
9,Otters,Comets,1,top,walk,1,13,0,Priya,,Nia,
9,Otters,Comets,1,top,groundout,2,2,1,Jonah,,Nia,Bea
9,Otters,Comets,1,top,error,2,1,1,Luz,,Nia,Skye
9,Otters,Comets,1,top,steal,2,2,0,Kenji,Luz,Nia,
9,Otters,Comets,1,top,groundout,3,2,0,Kenji,,Nia,Amir
9,Otters,Comets,1,bottom,flyout,1,,0,Nia,,Maya,Wren
9,Otters,Comets,1,bottom,groundout,2,,0,Owen,,Maya,Kenji
9,Otters,Comets,1,bottom,walk,2,1,0,Mei,,Maya,
9,Otters,Comets,1,bottom,walk,2,12,0,Luca,,Maya,
9,Otters,Comets,1,bottom,flyout,3,12,0,Skye,,Maya,Omar
9,Otters,Comets,2,top,walk,0,1,0,Ada,,Nia,
9,Otters,Comets,2,top,steal,0,2,0,Omar,Ada,Nia,
9,Otters,Comets,2,top,strikeout,1,2,0,Omar,,Nia,
9,Otters,Comets,2,top,groundout,2,3,0,Wren,,Nia,Amir
9,Otters,Comets,2,top,walk,2,13,0,Maya,,Nia,
9,Otters,Comets,2,top,groundout,3,13,0,Theo,,Nia,Bea
9,Otters,Comets,2,bottom,strikeout,1,,0,Amir,,Maya,
9,Otters,Comets,2,bottom,flyout,2,,0,Bea,,Maya,Wren
9,Otters,Comets,2,bottom,single,2,1,0,Finn,,Maya,
9,Otters,Comets,2,bottom,steal,2,2,0,Yara,Finn,Maya,
9,Otters,Comets,2,bottom,double,2,2,1,Yara,,Maya,
9,Otters,Comets,2,bottom,wild_pitch,2,3,0,Nia,,Maya,
9,Otters,Comets,2,bottom,groundout,3,3,0,Nia,,Maya,Luz
9,Otters,Comets,3,top,groundout,1,,0,Priya,,Owen,Amir
9,Otters,Comets,3,top,single,1,1,0,Jonah,,Owen,
9,Otters,Comets,3,top,walk,1,12,0,Luz,,Owen,
9,Otters,Comets,3,top,single,1,123,0,Kenji,,Owen,
9,Otters,Comets,3,top,error,1,13,2,Ada,,Owen,Yara
9,Otters,Comets,3,top,single,1,12,1,Omar,,Owen,
9,Otters,Comets,3,top,flyout,2,12,0,Wren,,Owen,Finn
9,Otters,Comets,3,top,walk,2,123,0,Maya,,Owen,
9,Otters,Comets,3,top,groundout,3,123,0,Theo,,Owen,Bea
9,Otters,Comets,3,bottom,flyout,1,,0,Owen,,Theo,Kenji
9,Otters,Comets,3,bottom,single,1,1,0,Mei,,Theo,
9,Otters,Comets,3,bottom,single,1,13,0,Luca,,Theo,
9,Otters,Comets,3,bottom,passed_ball,1,2,1,Skye,,Theo,Kenji
9,Otters,Comets,3,bottom,walk,1,12,0,Skye,,Theo,
9,Otters,Comets,3,bottom,flyout,2,12,0,Amir,,Theo,Ada
9,Otters,Comets,3,bottom,error,2,13,1,Bea,,Theo,Luz
9,Otters,Comets,3,bottom,strikeout,3,13,0,Finn,,Theo,
9,Otters,Comets,4,top,strikeout,1,,0,Priya,,Owen,
9,Otters,Comets,4,top,walk,1,1,0,Jonah,,Owen,
9,Otters,Comets,4,top,flyout,2,1,0,Luz,,Owen,Finn
9,Otters,Comets,4,top,flyout,3,1,0,Kenji,,Owen,Yara
9,Otters,Comets,4,bottom,double,0,2,0,Yara,,Theo,
9,Otters,Comets,4,bottom,groundout,1,3,0,Nia,,Theo,Kenji
9,Otters,Comets,4,bottom,groundout,2,,1,Owen,,Theo,Omar
9,Otters,Comets,4,bottom,groundout,3,,0,Mei,,Theo,Ada
9,Otters,Comets,5,top,flyout,1,,0,Ada,,Mei,Skye
9,Otters,Comets,5,top,groundout,2,,0,Omar,,Mei,Amir
9,Otters,Comets,5,top,single,2,1,0,Wren,,Mei,
9,Otters,Comets,5,top,error,2,13,0,Maya,,Mei,Bea
9,Otters,Comets,5,top,strikeout,3,13,0,Theo,,Mei,
9,Otters,Comets,5,bottom,strikeout,1,,0,Luca,,Priya,
9,Otters,Comets,5,bottom,groundout,2,,0,Skye,,Priya,Kenji
9,Otters,Comets,5,bottom,strikeout,3,,0,Amir,,Priya,
9,Otters,Comets,,,called,,,,,,,
10,Herons,Otters,1,top,flyout,1,,0,Sam,,Maya,Wren
10,Herons,Otters,1,top,flyout,2,,0,Noor,,Maya,Ada
10,Herons,Otters,1,top,strikeout,3,,0,Felix,,Maya,
10,Herons,Otters,1,bottom,flyout,1,,0,Maya,,Sam,Rosa
10,Herons,Otters,1,bottom,walk,1,1,0,Theo,,Sam,
10,Herons,Otters,1,bottom,single,1,13,0,Priya,,Sam,
10,Herons,Otters,1,bottom,walk,1,123,0,Jonah,,Sam,
10,Herons,Otters,1,bottom,error,1,13,2,Luz,,Sam,Dev
10,Herons,Otters,1,bottom,single,1,12,1,Kenji,,Sam,
10,Herons,Otters,1,bottom,strikeout,2,12,0,Ada,,Sam,
10,Herons,Otters,1,bottom,flyout,3,12,0,Omar,,Sam,Cal
10,Herons,Otters,2,top,strikeout,1,,0,Imani,,Maya,
10,Herons,Otters,2,top,groundout,2,,0,Cal,,Maya,Luz
10,Herons,Otters,2,top,walk,2,1,0,Rosa,,Maya,
10,Herons,Otters,2,top,triple,2,3,1,Dev,,Maya,
10,Herons,Otters,2,top,hit_by_pitch,2,13,0,Tess,,Maya,
10,Herons,Otters,2,top,error,2,13,1,Hugo,,Maya,Luz
10,Herons,Otters,2,top,single,2,13,1,Sam,,Maya,
10,Herons,Otters,2,top,groundout,3,13,0,Noor,,Maya,Luz
10,Herons,Otters,2,bottom,double,0,2,0,Wren,,Sam,
10,Herons,Otters,2,bottom,groundout,1,3,0,Maya,,Sam,Cal
10,Herons,Otters,2,bottom,groundout,2,,1,Theo,,Sam,Dev
10,Herons,Otters,2,bottom,groundout,3,,0,Priya,,Sam,Dev
10,Herons,Otters,3,top,hit_by_pitch,0,1,0,Felix,,Theo,
10,Herons,Otters,3,top,strikeout,1,1,0,Imani,,Theo,
10,Herons,Otters,3,top,flyout,2,1,0,Cal,,Theo,Ada
10,Herons,Otters,3,top,wild_pitch,2,2,0,Rosa,,Theo,
10,Herons,Otters,3,top,wild_pitch,2,3,0,Rosa,,Theo,
10,Herons,Otters,3,top,walk,2,13,0,Rosa,,Theo,
10,Herons,Otters,3,top,single,2,13,1,Dev,,Theo,
10,Herons,Otters,3,top,strikeout,3,13,0,Tess,,Theo,
10,Herons,Otters,3,bottom,double,0,2,0,Jonah,,Noor,
10,Herons,Otters,3,bottom,single,0,13,0,Luz,,Noor,
10,Herons,Otters,3,bottom,strikeout,1,13,0,Kenji,,Noor,
10,Herons,Otters,3,bottom,walk,1,123,0,Ada,,Noor,
10,Herons,Otters,3,bottom,error,1,123,1,Omar,,Noor,Tess
10,Herons,Otters,3,bottom,flyout,2,123,0,Wren,,Noor,Hugo
10,Herons,Otters,3,bottom,double,2,2,3,Maya,,Noor,
10,Herons,Otters,3,bottom,single,2,13,0,Theo,,Noor,
10,Herons,Otters,3,bottom,wild_pitch,2,2,1,Priya,,Noor,
10,Herons,Otters,4,top,flyout,1,,0,Hugo,,Theo,Luz
10,Herons,Otters,4,top,strikeout,2,,0,Sam,,Theo,
10,Herons,Otters,4,top,strikeout,3,,0,Noor,,Theo,
10,Herons,Otters,4,bottom,walk,0,1,0,Priya,,Noor,
10,Herons,Otters,4,bottom,steal,0,2,0,Jonah,Priya,Noor,
10,Herons,Otters,4,bottom,groundout,1,3,0,Jonah,,Noor,Hugo
10,Herons,Otters,4,bottom,triple,1,3,1,Luz,,Noor,
10,Herons,Otters,4,bottom,walk,1,13,0,Kenji,,Noor,
10,Herons,Otters,4,bottom,error,1,12,1,Ada,,Noor,Rosa
10,Herons,Otters,4,bottom,strikeout,2,12,0,Omar,,Noor,
10,Herons,Otters,4,bottom,strikeout,3,12,0,Wren,,Noor,
10,Herons,Otters,5,top,walk,0,1,0,Felix,,Priya,
10,Herons,Otters,5,top,double,0,23,0,Imani,,Priya,
10,Herons,Otters,5,top,wild_pitch,0,3,1,Cal,,Priya,
10,Herons,Otters,5,top,groundout,1,,1,Cal,,Priya,Ada
10,Herons,Otters,5,top,strikeout,2,,0,Rosa,,Priya,
10,Herons,Otters,5,top,strikeout,3,,0,Dev,,Priya,
10,Herons,Otters,5,bottom,walk,0,1,0,Maya,,Felix,
10,Herons,Otters,5,bottom,single,0,13,0,Theo,,Felix,
10,Herons,Otters,5,bottom,flyout,1,13,0,Priya,,Felix,Rosa
10,Herons,Otters,5,bottom,walk,1,123,0,Jonah,,Felix,
10,Herons,Otters,5,bottom,walk,1,123,1,Luz,,Felix,
10,Herons,Otters,5,bottom,single,1,13,2,Kenji,,Felix,
10,Herons,Otters,5,bottom,walk,1,123,0,Ada,,Felix,
10,Herons,Otters,5,bottom,wild_pitch,1,23,1,Omar,,Felix,
10,Herons,Otters,5,bottom,strikeout,2,23,0,Omar,,Felix,
10,Herons,Otters,5,bottom,single,2,1,2,Wren,,Felix,
11,Foxes,Herons,1,top,strikeout,1,,0,Zoe,,Sam,
11,Foxes,Herons,1,top,groundout,2,,0,Mateo,,Sam,Rosa
11,Foxes,Herons,1,top,strikeout,3,,0,Ivy,,Sam,
11,Foxes,Herons,1,bottom,strikeout,1,,0,Sam,,Zoe,
11,Foxes,Herons,1,bottom,flyout,2,,0,Noor,,Zoe,Kofi
11,Foxes,Herons,1,bottom,double,2,2,0,Felix,,Zoe,
11,Foxes,Herons,1,bottom,flyout,3,2,0,Imani,,Zoe,June
11,Foxes,Herons,2,top,strikeout,1,,0,Eli,,Sam,
11,Foxes,Herons,2,top,groundout,2,,0,Anya,,Sam,Cal
11,Foxes,Herons,2,top,single,2,1,0,Kofi,,Sam,
11,Foxes,Herons,2,top,double,2,2,1,June,,Sam,
11,Foxes,Herons,2,top,error,2,13,0,Ravi,,Sam,Hugo
11,Foxes,Herons,2,top,passed_ball,2,2,1,Beck,,Sam,Dev
11,Foxes,Herons,2,top,strikeout,3,2,0,Beck,,Sam,
11,Foxes,Herons,2,bottom,error,0,1,0,Cal,,Zoe,June
11,Foxes,Herons,2,bottom,error,0,13,0,Rosa,,Zoe,Ravi
11,Foxes,Herons,2,bottom,single,0,13,1,Dev,,Zoe,
11,Foxes,Herons,2,bottom,walk,0,123,0,Tess,,Zoe,
11,Foxes,Herons,2,bottom,strikeout,1,123,0,Hugo,,Zoe,
11,Foxes,Herons,2,bottom,single,1,123,1,Sam,,Zoe,
11,Foxes,Herons,2,bottom,single,1,13,2,Noor,,Zoe,
11,Foxes,Herons,2,bottom,single,1,12,1,Felix,,Zoe,
11,Foxes,Herons,3,top,flyout,1,,0,Zoe,,Noor,Dev
11,Foxes,Herons,3,top,strikeout,2,,0,Mateo,,Noor,
11,Foxes,Herons,3,top,groundout,3,,0,Ivy,,Noor,Dev
11,Foxes,Herons,3,bottom,single,0,1,0,Imani,,Mateo,
11,Foxes,Herons,3,bottom,strikeout,1,1,0,Cal,,Mateo,
11,Foxes,Herons,3,bottom,groundout,2,2,0,Rosa,,Mateo,Anya
11,Foxes,Herons,3,bottom,groundout,3,2,0,Dev,,Mateo,Beck
11,Foxes,Herons,4,top,groundout,1,,0,Eli,,Noor,Dev
11,Foxes,Herons,4,top,walk,1,1,0,Anya,,Noor,
11,Foxes,Herons,4,top,flyout,2,1,0,Kofi,,Noor,Tess
11,Foxes,Herons,4,top,flyout,3,1,0,June,,Noor,Rosa
11,Foxes,Herons,4,bottom,flyout,1,,0,Tess,,Mateo,Beck
11,Foxes,Herons,4,bottom,flyout,2,,0,Hugo,,Mateo,Ravi
11,Foxes,Herons,4,bottom,strikeout,3,,0,Sam,,Mateo,
11,Foxes,Herons,5,top,strikeout,1,,0,Ravi,,Felix,
11,Foxes,Herons,5,top,strikeout,2,,0,Beck,,Felix,
11,Foxes,Herons,5,top,single,2,1,0,Zoe,,Felix,
11,Foxes,Herons,5,top,groundout,3,1,0,Mateo,,Felix,Dev
11,Foxes,Herons,5,bottom,walk,0,1,0,Noor,,Ivy,
11,Foxes,Herons,5,bottom,groundout,2,,0,Felix,,Ivy,Kofi
11,Foxes,Herons,5,bottom,groundout,3,,0,Imani,,Ivy,Anya
11,Foxes,Herons,,,called,,,,,,,
12,Comets,Foxes,1,top,flyout,1,,0,Nia,,Zoe,Anya
12,Comets,Foxes,1,top,walk,1,1,0,Owen,,Zoe,
12,Comets,Foxes,1,top,hit_by_pitch,1,12,0,Mei,,Zoe,
12,Comets,Foxes,1,top,groundout,2,23,0,Luca,,Zoe,Ravi
12,Comets,Foxes,1,top,wild_pitch,2,3,1,Skye,,Zoe,
12,Comets,Foxes,1,top,groundout,3,3,0,Skye,,Zoe,Beck
12,Comets,Foxes,1,bottom,groundout,1,,0,Zoe,,Nia,Amir
12,Comets,Foxes,1,bottom,double,1,2,0,Mateo,,Nia,
12,Comets,Foxes,1,bottom,strikeout,2,2,0,Ivy,,Nia,
12,Comets,Foxes,1,bottom,steal,2,3,0,Eli,Mateo,Nia,
12,Comets,Foxes,1,bottom,flyout,3,3,0,Eli,,Nia,Bea
12,Comets,Foxes,2,top,single,0,1,0,Amir,,Zoe,
12,Comets,Foxes,2,top,groundout,1,2,0,Bea,,Zoe,June
12,Comets,Foxes,2,top,strikeout,2,2,0,Finn,,Zoe,
12,Comets,Foxes,2,top,strikeout,3,2,0,Yara,,Zoe,
12,Comets,Foxes,2,bottom,walk,0,1,0,Anya,,Nia,
12,Comets,Foxes,2,bottom,steal,0,2,0,Kofi,Anya,Nia,
12,Comets,Foxes,2,bottom,single,0,13,0,Kofi,,Nia,
12,Comets,Foxes,2,bottom,walk,0,123,0,June,,Nia,
12,Comets,Foxes,2,bottom,walk,0,123,1,Ravi,,Nia,
12,Comets,Foxes,2,bottom,walk,0,123,1,Beck,,Nia,
12,Comets,Foxes,2,bottom,flyout,1,123,0,Zoe,,Nia,Amir
12,Comets,Foxes,2,bottom,groundout,2,23,1,Mateo,,Nia,Skye
12,Comets,Foxes,2,bottom,error,2,1,2,Ivy,,Nia,Bea
12,Comets,Foxes,3,top,strikeout,1,,0,Nia,,Mateo,
12,Comets,Foxes,3,top,walk,1,1,0,Owen,,Mateo,
12,Comets,Foxes,3,top,groundout,2,2,0,Mei,,Mateo,Anya
12,Comets,Foxes,3,top,single,2,13,0,Luca,,Mateo,
12,Comets,Foxes,3,top,strikeout,3,13,0,Skye,,Mateo,
12,Comets,Foxes,3,bottom,single,0,1,0,Eli,,Owen,
12,Comets,Foxes,3,bottom,steal,0,2,0,Anya,Eli,Owen,
12,Comets,Foxes,3,bottom,strikeout,1,2,0,Anya,,Owen,
12,Comets,Foxes,3,bottom,wild_pitch,1,3,0,Kofi,,Owen,
12,Comets,Foxes,3,bottom,wild_pitch,1,,1,Kofi,,Owen,
12,Comets,Foxes,3,bottom,single,1,1,0,Kofi,,Owen,
12,Comets,Foxes,3,bottom,flyout,2,1,0,June,,Owen,Bea
12,Comets,Foxes,3,bottom,single,2,12,0,Ravi,,Owen,
12,Comets,Foxes,3,bottom,strikeout,3,12,0,Beck,,Owen,
12,Comets,Foxes,4,top,single,0,1,0,Amir,,Mateo,
12,Comets,Foxes,4,top,home_run,0,,2,Bea,,Mateo,
12,Comets,Foxes,4,top,groundout,1,,0,Finn,,Mateo,Beck
12,Comets,Foxes,4,top,single,1,1,0,Yara,,Mateo,
12,Comets,Foxes,4,top,groundout,2,2,0,Nia,,Mateo,Ravi
12,Comets,Foxes,4,top,flyout,3,2,0,Owen,,Mateo,Kofi
12,Comets,Foxes,4,bottom,single,0,1,0,Zoe,,Owen,
12,Comets,Foxes,4,bottom,walk,0,12,0,Mateo,,Owen,
12,Comets,Foxes,4,bottom,groundout,1,23,0,Ivy,,Owen,Yara
12,Comets,Foxes,4,bottom,single,1,13,1,Eli,,Owen,
12,Comets,Foxes,4,bottom,triple,1,3,2,Anya,,Owen,
12,Comets,Foxes,4,bottom,groundout,2,,1,Kofi,,Owen,Amir
12,Comets,Foxes,4,bottom,groundout,3,,0,June,,Owen,Bea
12,Comets,Foxes,5,top,flyout,1,,0,Mei,,Ivy,Kofi
12,Comets,Foxes,5,top,single,1,1,0,Luca,,Ivy,
12,Comets,Foxes,5,top,single,1,13,0,Skye,,Ivy,
12,Comets,Foxes,5,top,groundout,2,2,1,Amir,,Ivy,Beck
12,Comets,Foxes,5,top,strikeout,3,2,0,Bea,,Ivy,
12,Comets,Foxes,5,bottom,double,0,2,0,Ravi,,Mei,
12,Comets,Foxes,5,bottom,walk,0,12,0,Beck,,Mei,
12,Comets,Foxes,5,bottom,flyout,1,12,0,Zoe,,Mei,Yara
12,Comets,Foxes,5,bottom,strikeout,2,12,0,Mateo,,Mei,
12,Comets,Foxes,5,bottom,walk,2,123,0,Ivy,,Mei,
12,Comets,Foxes,5,bottom,single,2,13,2,Eli,,Mei,
12,Comets,Foxes,5,bottom,groundout,3,13,0,Anya,,Mei,Amir
12,Comets,Foxes,6,top,single,0,1,0,Finn,,Ivy,
12,Comets,Foxes,6,top,strikeout,1,1,0,Yara,,Ivy,
12,Comets,Foxes,6,top,groundout,2,2,0,Nia,,Ivy,Kofi
12,Comets,Foxes,6,top,single,2,1,1,Owen,,Ivy,
12,Comets,Foxes,6,top,groundout,3,1,0,Mei,,Ivy,Kofi
