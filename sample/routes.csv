route,stages
46,kencom gpo total-hurlingham yaya valley-arcade kawangware kawangware-46
46,kawangware-46 kawangware valley-arcade yaya total-hurlingham gpo kencom
7C,kencom gpo community knh kenyatta-market
7C,kenyatta-market knh community kencom
2,kencom gpo community knh adams dagoretti-corner kawangware
2,kawangware dagoretti-corner adams knh community kencom
111,railways community knh adams dagoretti-corner karen ngong
111,ngong karen dagoretti-corner adams knh community railways
125,railways nyayo t-mall carnivore bomas rongai
125,rongai bomas carnivore t-mall nyayo railways
23,odeon museum westlands total-westlands kangemi
23,kangemi total-westlands westlands museum odeon
48,odeon museum westlands yaya
48,yaya westlands museum odeon
45,odeon ngara pangani garden-city roysambu githurai
45,githurai roysambu garden-city pangani ngara odeon
