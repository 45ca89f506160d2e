id,name,neighborhood
kencom,Kencom,CBD
railways,Railways,CBD
odeon,Odeon,CBD
gpo,GPO,CBD
community,Community,Upper Hill
knh,Kenyatta Hospital,Upper Hill
kenyatta-market,Kenyatta Market,Ngumo
total-hurlingham,Total,Hurlingham
yaya,Yaya Centre,Kilimani
adams,Adams Arcade,Kilimani
valley-arcade,Valley Arcade,Lavington
kawangware,Kawangware,Dagoretti
kawangware-46,Kawangware 46,Dagoretti
dagoretti-corner,Dagoretti Corner,Dagoretti
karen,Karen,Karen
ngong,Ngong,Ngong
nyayo,Nyayo Stadium,Nairobi West
t-mall,T-Mall,Nairobi West
carnivore,Carnivore,Lang'ata
bomas,Bomas,Lang'ata
rongai,Ongata Rongai,Rongai
museum,Museum Hill,Westlands
westlands,Westlands,Westlands
total-westlands,Total,Westlands
kangemi,Kangemi,Kangemi
ngara,Ngara,Ngara
pangani,Pangani,Pangani
garden-city,Garden City,Kasarani
roysambu,Roysambu,Kasarani
githurai,Gĩthũrai,Githurai
