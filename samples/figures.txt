# Stick figures for stars.txt. Each line is one stroke of the pen.

Andromeda: Alpheratz, Delta And, Mirach, Almach
Andromeda: Mirach, Mu And
Aquila: Tarazed, Altair, Alshain
Aquila: Altair, Delta Aql, Lambda Aql
Aquila: Zeta Aql, Delta Aql, Theta Aql
Aries: Hamal, Sheratan, Mesarthim
Auriga: Capella, Menkalinan, Mahasim, Elnath, Hassaleh, Capella
Boötes: Muphrid, Arcturus, Izar, Delta Boo, Nekkar, Seginus, Rho Boo, Arcturus
Canis Major: Mirzam, Sirius, Wezen, Adhara
Canis Major: Wezen, Aludra
Canis Minor: Procyon, Gomeisa
Carina: Canopus, Avior, Aspidiske, Theta Car, Omega Car, Miaplacidus
Cassiopeia: Caph, Schedar, Gamma Cas, Ruchbah, Segin
Centaurus: Rigil Kentaurus, Hadar, Epsilon Cen, Gamma Cen, Zeta Cen, Menkent
Centaurus: Epsilon Cen, Zeta Cen, Eta Cen
Cepheus: Alfirk, Alderamin, Zeta Cep, Iota Cep, Errai, Alfirk, Iota Cep
Corona Borealis: Theta CrB, Nusakan, Alphecca, Gamma CrB, Delta CrB, Epsilon CrB
Corvus: Gienah, Algorab, Kraz, Epsilon Crv, Gienah
Crux: Acrux, Gacrux
Crux: Mimosa, Imai
Cygnus: Deneb, Sadr, Albireo
Cygnus: Fawaris, Sadr, Aljanah, Zeta Cyg
Draco: Grumium, Eltanin, Rastaban, Grumium, Altais, Aldhibah, Athebyne, Edasich, Thuban, Kappa Dra
Gemini: Tejat, Mebsuta, Castor, Pollux, Wasat, Alhena
Grus: Aldhanab, Tiaki, Epsilon Gru
Grus: Alnair, Tiaki
Hercules: Kornephoros, Zeta Her, Eta Her, Pi Her, Epsilon Her, Sarin
Hercules: Zeta Her, Epsilon Her
Leo: Epsilon Leo, Rasalas, Adhafera, Algieba, Eta Leo, Regulus, Chertan, Denebola, Zosma, Algieba
Lepus: Arneb, Nihal, Epsilon Lep, Mu Lep, Arneb
Lyra: Vega, Zeta Lyr, Sheliak, Sulafat, Delta Lyr, Zeta Lyr
Ophiuchus: Rasalhague, Kappa Oph, Yed Prior, Zeta Oph, Sabik, Cebalrai, Rasalhague
Orion: Betelgeuse, Meissa, Bellatrix, Mintaka, Rigel, Saiph, Alnitak, Betelgeuse
Orion: Alnitak, Alnilam, Mintaka
Pegasus: Matar, Scheat, Alpheratz, Algenib, Markab, Homam, Biham, Enif
Pegasus: Scheat, Markab
Perseus: Gamma Per, Mirfak, Delta Per, Epsilon Per, Zeta Per
Perseus: Mirfak, Algol
Sagittarius: Kaus Media, Alnasl, Kaus Australis, Ascella, Tau Sgr, Nunki, Phi Sgr, Kaus Borealis
Sagittarius: Kaus Borealis, Kaus Media, Phi Sgr, Ascella
Sagittarius: Kaus Media, Kaus Australis
Scorpius: Acrab, Dschubba, Fang
Scorpius: Dschubba, Antares, Tau Sco, Larawag, Mu Sco, Zeta Sco, Eta Sco, Sargas
Scorpius: Sargas, Iota Sco, Kappa Sco, Shaula
Taurus: Tianguan, Aldebaran, Gamma Tau, Ain, Elnath
Taurus: Gamma Tau, Lambda Tau
Triangulum Australe: Atria, Beta TrA, Gamma TrA, Atria
Ursa Major: Alkaid, Mizar, Alioth, Megrez, Dubhe, Merak, Phecda, Megrez
Ursa Minor: Polaris, Yildun, Epsilon UMi, Zeta UMi, Kochab, Pherkad, Eta UMi, Zeta UMi
Vela: Gamma Vel, Alsephina, Markeb, Mu Vel, Suhail, Gamma Vel
Virgo: Zavijava, Porrima, Spica, Heze, Minelauva, Porrima
Virgo: Minelauva, Vindemiatrix
