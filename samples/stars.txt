# Bright stars of both hemispheres, for trying the program. Coordinates are J2000.
# They haven't been checked against a published catalog.
#
# name           RA           Dec         magnitude

# Andromeda
Alpheratz        00h08m23.3s  +29d05m26s   2.1
Delta And        00h39m19.7s  +30d51m40s   3.3
Mirach           01h09m43.9s  +35d37m14s   2.1
Almach           02h03m54.0s  +42d19m47s   2.1
Mu And           00h56m45.2s  +38d29m58s   3.9

# Aquila
Altair           19h50m47.0s  +08d52m06s   0.8
Tarazed          19h46m15.6s  +10d36m48s   2.7
Alshain          19h55m18.8s  +06d24m24s   3.7
Delta Aql        19h25m29.9s  +03d06m53s   3.4
Zeta Aql         19h05m24.6s  +13d51m48s   3.0
Theta Aql        20h11m18.3s  -00d49m17s   3.2
Lambda Aql       19h06m14.9s  -04d52m57s   3.4

# Aries
Hamal            02h07m10.4s  +23d27m45s   2.0
Sheratan         01h54m38.4s  +20d48m29s   2.6
Mesarthim        01h53m31.8s  +19d17m38s   3.9

# Auriga
Capella          05h16m41.4s  +45d59m53s   0.1
Menkalinan       05h59m31.7s  +44d56m51s   1.9
Mahasim          05h59m43.3s  +37d12m45s   2.6
Hassaleh         04h56m59.6s  +33d09m58s   2.7

# Boötes
Arcturus         14h15m39.7s  +19d10m57s  -0.1
Izar             14h44m59.2s  +27d04m27s   2.4
Delta Boo        15h15m30.2s  +33d18m53s   3.5
Nekkar           15h01m56.8s  +40d23m26s   3.5
Seginus          14h32m04.7s  +38d18m30s   3.0
Rho Boo          14h31m49.8s  +30d22m17s   3.6
Muphrid          13h54m41.1s  +18d23m52s   2.7

# Canis Major
Sirius           06h45m08.9s  -16d42m58s  -1.5
Mirzam           06h22m42.0s  -17d57m21s   2.0
Wezen            07h08m23.5s  -26d23m36s   1.8
Adhara           06h58m37.5s  -28d58m20s   1.5
Aludra           07h24m05.7s  -29d18m11s   2.4

# Canis Minor
Procyon          07h39m18.1s  +05d13m30s   0.4
Gomeisa          07h27m09.0s  +08d17m22s   2.9

# Carina
Canopus          06h23m57.1s  -52d41m44s  -0.7
Avior            08h22m30.8s  -59d30m34s   1.9
Aspidiske        09h17m05.4s  -59d16m31s   2.2
Theta Car        10h42m57.4s  -64d23m40s   2.7
Omega Car        10h13m44.2s  -70d02m16s   3.3
Miaplacidus      09h13m12.0s  -69d43m02s   1.7

# Cassiopeia
Caph             00h09m10.7s  +59d08m59s   2.3
Schedar          00h40m30.4s  +56d32m14s   2.2
Gamma Cas        00h56m42.5s  +60d43m00s   2.5
Ruchbah          01h25m49.0s  +60d14m07s   2.7
Segin            01h54m23.7s  +63d40m12s   3.4

# Centaurus
Rigil Kentaurus  14h39m36.5s  -60d50m02s  -0.3
Hadar            14h03m49.4s  -60d22m23s   0.6
Epsilon Cen      13h39m53.3s  -53d27m59s   2.3
Gamma Cen        12h41m31.0s  -48d57m36s   2.2
Zeta Cen         13h55m32.4s  -47d17m18s   2.6
Menkent          14h06m40.9s  -36d22m12s   2.1
Eta Cen          14h35m30.4s  -42d09m28s   2.3

# Cepheus
Alderamin        21h18m34.8s  +62d35m08s   2.5
Alfirk           21h28m39.6s  +70d33m39s   3.2
Errai            23h39m20.9s  +77d37m57s   3.2
Iota Cep         22h49m40.8s  +66d12m01s   3.5
Zeta Cep         22h10m51.3s  +58d12m05s   3.4

# Corona Borealis
Theta CrB        15h32m55.8s  +31d21m33s   4.1
Nusakan          15h27m49.7s  +29d06m21s   3.7
Alphecca         15h34m41.3s  +26d42m53s   2.2
Gamma CrB        15h42m44.6s  +26d17m44s   3.8
Delta CrB        15h49m35.6s  +26d04m06s   4.6
Epsilon CrB      15h57m35.3s  +26d52m40s   4.1

# Corvus
Gienah           12h15m48.4s  -17d32m31s   2.6
Algorab          12h29m51.9s  -16d30m56s   2.9
Kraz             12h34m23.2s  -23d23m48s   2.6
Epsilon Crv      12h10m07.5s  -22d37m11s   3.0

# Crux
Acrux            12h26m35.9s  -63d05m57s   0.8
Mimosa           12h47m43.3s  -59d41m20s   1.3
Gacrux           12h31m10.0s  -57d06m48s   1.6
Imai             12h15m08.7s  -58d44m56s   2.8

# Cygnus
Deneb            20h41m25.9s  +45d16m49s   1.3
Sadr             20h22m13.7s  +40d15m24s   2.2
Albireo          19h30m43.3s  +27d57m35s   3.1
Aljanah          20h46m12.7s  +33d58m13s   2.5
Fawaris          19h44m58.5s  +45d07m51s   2.9
Zeta Cyg         21h12m56.2s  +30d13m37s   3.2

# Draco
Eltanin          17h56m36.4s  +51d29m20s   2.2
Rastaban         17h30m26.0s  +52d18m05s   2.8
Grumium          17h53m31.7s  +56d52m22s   3.7
Altais           19h12m33.3s  +67d39m42s   3.1
Aldhibah         17h08m47.2s  +65d42m53s   3.2
Athebyne         16h23m59.5s  +61d30m51s   2.7
Edasich          15h24m55.8s  +58d57m58s   3.3
Thuban           14h04m23.3s  +64d22m33s   3.7
Kappa Dra        12h33m28.9s  +69d47m18s   3.9

# Gemini
Castor           07h34m35.9s  +31d53m18s   1.6
Pollux           07h45m18.9s  +28d01m34s   1.1
Wasat            07h20m07.4s  +21d58m56s   3.5
Alhena           06h37m42.7s  +16d23m57s   1.9
Mebsuta          06h43m55.9s  +25d07m52s   3.0
Tejat            06h22m57.6s  +22d30m49s   2.9

# Grus
Alnair           22h08m14.0s  -46d57m40s   1.7
Tiaki            22h42m40.1s  -46d53m04s   2.1
Aldhanab         21h53m55.7s  -37d21m54s   3.0
Epsilon Gru      22h48m33.3s  -51d19m01s   3.5

# Hercules
Kornephoros      16h30m13.2s  +21d29m23s   2.8
Zeta Her         16h41m17.2s  +31d36m10s   2.8
Eta Her          16h42m53.8s  +38d55m20s   3.5
Pi Her           17h15m02.8s  +36d48m33s   3.2
Epsilon Her      17h00m17.4s  +30d55m35s   3.9
Sarin            17h15m01.9s  +24d50m21s   3.1

# Leo
Regulus          10h08m22.3s  +11d58m02s   1.4
Eta Leo          10h07m20.0s  +16d45m46s   3.5
Algieba          10h19m58.4s  +19d50m29s   2.0
Adhafera         10h16m41.4s  +23d25m02s   3.4
Rasalas          09h52m45.8s  +26d00m25s   3.9
Epsilon Leo      09h45m51.1s  +23d46m27s   3.0
Zosma            11h14m06.5s  +20d31m25s   2.6
Denebola         11h49m03.6s  +14d34m19s   2.1
Chertan          11h14m14.4s  +15d25m46s   3.3

# Lepus
Arneb            05h32m43.8s  -17d49m20s   2.6
Nihal            05h28m14.7s  -20d45m34s   2.8
Epsilon Lep      05h05m27.7s  -22d22m16s   3.2
Mu Lep           05h12m55.9s  -16d12m20s   3.3

# Lyra
Vega             18h36m56.3s  +38d47m01s   0.0
Zeta Lyr         18h44m46.4s  +37d36m18s   4.4
Sheliak          18h50m04.8s  +33d21m46s   3.5
Sulafat          18h58m56.6s  +32d41m22s   3.3
Delta Lyr        18h54m30.3s  +36d53m55s   4.3

# Ophiuchus
Rasalhague       17h34m56.1s  +12d33m36s   2.1
Kappa Oph        16h57m40.1s  +09d22m30s   3.2
Yed Prior        16h14m20.7s  -03d41m40s   2.7
Zeta Oph         16h37m09.5s  -10d34m02s   2.6
Sabik            17h10m22.7s  -15d43m30s   2.4
Cebalrai         17h43m28.4s  +04d34m02s   2.8

# Orion
Betelgeuse       05h55m10.3s  +07d24m25s   0.5
Meissa           05h35m08.3s  +09d56m03s   3.4
Bellatrix        05h25m07.9s  +06d20m59s   1.6
Mintaka          05h32m00.4s  -00d17m57s   2.2
Alnilam          05h36m12.8s  -01d12m07s   1.7
Alnitak          05h40m45.5s  -01d56m33s   1.8
Saiph            05h47m45.4s  -09d40m11s   2.1
Rigel            05h14m32.3s  -08d12m06s   0.1

# Pegasus
Markab           23h04m45.7s  +15d12m19s   2.5
Scheat           23h03m46.5s  +28d04m58s   2.4
Algenib          00h13m14.2s  +15d11m01s   2.8
Homam            22h41m27.7s  +10d49m53s   3.4
Biham            22h10m12.0s  +06d11m52s   3.5
Enif             21h44m11.2s  +09d52m30s   2.4
Matar            22h43m00.1s  +30d13m16s   2.9

# Perseus
Mirfak           03h24m19.4s  +49d51m40s   1.8
Gamma Per        03h04m47.8s  +53d30m23s   2.9
Delta Per        03h42m55.5s  +47d47m15s   3.0
Epsilon Per      03h57m51.2s  +40d00m37s   2.9
Zeta Per         03h54m07.9s  +31d53m01s   2.9
Algol            03h08m10.1s  +40d57m20s   2.1

# Sagittarius
Kaus Australis   18h24m10.3s  -34d23m05s   1.8
Kaus Media       18h20m59.6s  -29d49m41s   2.7
Kaus Borealis    18h27m58.2s  -25d25m18s   2.8
Alnasl           18h05m48.5s  -30d25m27s   3.0
Phi Sgr          18h45m39.4s  -26d59m27s   3.2
Nunki            18h55m15.9s  -26d17m48s   2.1
Tau Sgr          19h06m56.4s  -27d40m14s   3.3
Ascella          19h02m36.7s  -29d52m48s   2.6

# Scorpius
Antares          16h29m24.5s  -26d25m55s   1.0
Acrab            16h05m26.2s  -19d48m20s   2.6
Dschubba         16h00m20.0s  -22d37m18s   2.3
Fang             15h58m51.1s  -26d06m51s   2.9
Tau Sco          16h35m53.0s  -28d12m58s   2.8
Larawag          16h50m09.8s  -34d17m36s   2.3
Mu Sco           16h51m52.2s  -38d02m51s   3.0
Zeta Sco         16h54m35.0s  -42d21m41s   3.6
Eta Sco          17h12m09.2s  -43d14m21s   3.3
Sargas           17h37m19.1s  -42d59m52s   1.9
Iota Sco         17h47m35.1s  -40d07m37s   3.0
Kappa Sco        17h42m29.3s  -39d01m48s   2.4
Shaula           17h33m36.5s  -37d06m14s   1.6

# Taurus
Aldebaran        04h35m55.2s  +16d30m33s   0.9
Elnath           05h26m17.5s  +28d36m27s   1.7
Tianguan         05h37m38.7s  +21d08m33s   3.0
Ain              04h28m37.0s  +19d10m50s   3.5
Gamma Tau        04h19m47.6s  +15d37m40s   3.7
Lambda Tau       04h00m40.8s  +12d29m25s   3.4
Alcyone          03h47m29.1s  +24d06m18s   2.9

# Triangulum Australe
Atria            16h48m39.9s  -69d01m40s   1.9
Beta TrA         15h55m08.6s  -63d25m51s   2.8
Gamma TrA        15h18m54.6s  -68d40m46s   2.9

# Ursa Major
Dubhe            11h03m43.7s  +61d45m04s   1.8
Merak            11h01m50.5s  +56d22m57s   2.4
Phecda           11h53m49.8s  +53d41m41s   2.4
Megrez           12h15m25.6s  +57d01m57s   3.3
Alioth           12h54m01.7s  +55d57m35s   1.8
Mizar            13h23m55.5s  +54d55m31s   2.2
Alkaid           13h47m32.4s  +49d18m48s   1.9

# Ursa Minor
Polaris          02h31m49.1s  +89d15m51s   2.0
Yildun           17h32m13.0s  +86d35m11s   4.4
Epsilon UMi      16h45m58.2s  +82d02m14s   4.2
Zeta UMi         15h44m03.5s  +77d47m40s   4.3
Kochab           14h50m42.3s  +74d09m20s   2.1
Pherkad          15h20m43.7s  +71d50m02s   3.0
Eta UMi          16h17m30.3s  +75d45m19s   5.0

# Vela
Gamma Vel        08h09m32.0s  -47d20m12s   1.8
Alsephina        08h44m42.2s  -54d42m32s   2.0
Markeb           09h22m06.8s  -55d00m38s   2.5
Mu Vel           10h46m46.2s  -49d25m13s   2.7
Suhail           09h07m59.8s  -43d25m57s   2.2

# Virgo
Spica            13h25m11.6s  -11d09m41s   1.0
Porrima          12h41m39.6s  -01d26m58s   2.7
Minelauva        12h55m36.2s  +03d23m51s   3.4
Vindemiatrix     13h02m10.6s  +10d57m33s   2.8
Heze             13h34m41.6s  -00d35m45s   3.4
Zavijava         11h50m41.7s  +01d45m53s   3.6

# Bright stars that are in no figure here
Achernar         01h37m42.8s  -57d14m12s   0.5
Fomalhaut        22h57m39.0s  -29d37m20s   1.2
Peacock          20h25m38.9s  -56d44m06s   1.9
Alphard          09h27m35.2s  -08d39m31s   2.0
Diphda           00h43m35.4s  -17d59m12s   2.0
Menkar           03h02m16.8s  +04d05m23s   2.5
Ankaa            00h26m17.1s  -42d18m22s   2.4
Naos             08h03m35.0s  -40d00m11s   2.2
Phact            05h39m38.9s  -34d04m27s   2.6
Cursa            05h07m51.0s  -05d05m11s   2.8
Zubeneschamali   15h17m00.4s  -09d22m59s   2.6
Zubenelgenubi    14h50m52.7s  -16d02m30s   2.8
Unukalhai        15h44m16.1s  +06d25m32s   2.6
Cor Caroli       12h56m01.7s  +38d19m06s   2.9
Deneb Algedi     21h47m02.4s  -16d07m38s   2.9
Sadalsuud        21h31m33.5s  -05d34m16s   2.9
