quechua,region,spanish,english
unu,Cusco,agua,water
yaku,Ayacucho; Áncash; Cochabamba; Imbabura,agua,water
mayu,Cusco; Ayacucho; Áncash; Imbabura,río,river
qocha,Cusco,laguna; lago,lake; pond
qucha,Ayacucho; Áncash,laguna; lago,lake
kucha,Imbabura,lago; laguna,lake
mama qocha,Cusco,mar; océano,sea; ocean
mama kucha,Imbabura,mar,sea
pukyu,Cusco; Ayacucho,manantial; ojo de agua,spring (of water)
pukyu,Áncash,manantial,spring
phaqcha,Cusco; Cochabamba,cascada; caída de agua,waterfall
paqcha,Ayacucho,cascada; chorro de agua,waterfall; stream of water
yarqha,Cusco,acequia; canal de agua,irrigation ditch; water channel
para,Cusco; Ayacucho; Cochabamba,lluvia,rain
tamya,Áncash; Imbabura,lluvia,rain
paray,Cusco; Ayacucho,llover,to rain
tamyay,Áncash,llover,to rain
iphu,Cusco,llovizna; lluvia fina,drizzle; light rain
phuyu,Cusco; Cochabamba,nube,cloud
puyu,Ayacucho; Imbabura,nube; neblina,cloud; mist
pukutay,Áncash,nube,cloud
rit'i,Cusco; Cochabamba,nieve,snow
riti,Ayacucho,nieve,snow
rahu,Áncash,nevado; nieve; hielo,snowy mountain; snow; ice
chullunku,Cusco,hielo; agua helada,ice
qasa,Cusco; Ayacucho; Áncash,helada,frost
q'asa,Cusco,abra; paso entre cerros,mountain pass
orqo,Cusco,cerro; montaña,mountain; hill
orqo,Cusco,macho,male (animal)
urqu,Ayacucho; Cochabamba,cerro,mountain; hill
urqu,Ayacucho,macho,male (animal)
hirka,Áncash,cerro,hill; mountain
urku,Imbabura,cerro; monte,mountain
inti,Cusco; Ayacucho; Cochabamba; Imbabura,sol,sun
rupay,Áncash,sol; calor del sol,sun; heat of the sun
ruphay,Cusco,quemar; arder,to burn
rupay,Ayacucho,quemar,to burn
nina,Cusco; Ayacucho; Áncash; Cochabamba; Imbabura,fuego,fire
killa,Cusco; Ayacucho; Áncash,luna,moon
killa,Cusco; Ayacucho,mes,month
killa,Imbabura,luna; mes,moon; month
hunt'a killa,Cusco,luna llena,full moon
wata,Cusco; Ayacucho; Áncash; Imbabura,año,year
ch'aska,Cusco,lucero; estrella,star; morning star
qoyllur,Cusco,estrella,star
quyllur,Ayacucho; Áncash,estrella,star
pacha,Cusco; Ayacucho,mundo; tierra,world; earth
pacha,Cusco; Ayacucho; Imbabura,tiempo; época,time; era
patsa,Áncash,mundo; tierra,world; earth
hallp'a,Cusco,tierra; suelo,soil; earth
allpa,Ayacucho; Áncash; Imbabura,tierra; suelo,soil; land
chakra,Cusco; Ayacucho; Áncash,tierra de cultivo; chacra,field; cultivated land
wasi,Cusco; Ayacucho; Cochabamba; Imbabura,casa,house; home
wayi,Áncash,casa,house
ch'uklla,Cusco,choza; casa de paja,hut
simi,Cusco; Ayacucho; Cochabamba,boca,mouth
simi,Cusco; Ayacucho,idioma; lengua; palabra,language; word
shimi,Áncash; Imbabura,boca,mouth
shimi,Imbabura,idioma; palabra,language; word
qallu,Cusco; Ayacucho; Áncash,lengua,tongue
ñawi,Cusco; Ayacucho; Cochabamba,ojo,eye
nawi,Áncash,ojo,eye
uma,Cusco; Ayacucho; Cochabamba; Imbabura,cabeza,head
peqa,Áncash,cabeza,head
rimay,Cusco; Ayacucho,hablar,to speak; to talk
parlay,Áncash; Cochabamba,hablar; conversar,to talk; to speak
rimana,Imbabura,hablar,to speak
mikhuy,Cusco; Cochabamba,comer,to eat
mikuy,Ayacucho; Áncash,comer,to eat
mikuna,Imbabura,comer,eat
mikuna,Ayacucho; Imbabura,comida,food
munay,Cusco; Ayacucho; Áncash,querer; desear,to want
munay,Cusco,bonito; lindo,pretty
sumaq,Cusco; Ayacucho; Cochabamba,hermoso; bonito,beautiful; pretty
shumaq,Áncash,hermoso; bonito,beautiful
kuyay,Ayacucho; Áncash,amar; querer,to love
waylluy,Cusco,amar con ternura,to love tenderly
tayta,Cusco; Ayacucho; Imbabura,padre; papá,father
tata,Cochabamba,padre,father
wayqe,Cusco,hermano (de varón),brother (of a man)
wawqi,Ayacucho; Áncash,hermano (de varón),brother (of a man)
tura,Cusco; Cochabamba,hermano (de mujer),brother (of a woman)
turi,Ayacucho; Áncash; Imbabura,hermano (de mujer),brother (of a woman)
pana,Cusco,hermana (de varón),sister (of a man)
pani,Ayacucho; Áncash; Imbabura,hermana (de varón),sister (of a man)
ñaña,Cusco; Ayacucho; Imbabura,hermana (de mujer),sister (of a woman)
papa,Cusco; Ayacucho; Áncash; Cochabamba,papa; patata,potato
ch'uñu,Cusco; Cochabamba,chuño; papa helada y seca,freeze-dried potato
sara,Cusco; Ayacucho; Cochabamba; Imbabura,maíz,maize; corn
hara,Áncash,maíz,corn
p'anqa,Cusco,hoja de maíz,corn husk
raphi,Cusco,hoja,leaf
rapra,Áncash,hoja,leaf
laqhi,Cochabamba,hoja,
panka,Imbabura,hoja,leaf
panka,Imbabura,página; hoja,page
alqo,Cusco,perro,dog
allqu,Ayacucho; Áncash; Cochabamba,perro,dog
allku,Imbabura,perro,dog
