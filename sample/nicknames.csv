nickname,stage
Town,kencom
Town,railways
Town,odeon
Tao,kencom
Tao,railways
Tao,odeon
Posta,gpo
KNH,knh
Kenyatta,knh
Kenyatta,kenyatta-market
Yaya,yaya
Adams,adams
Ungwaro,kawangware
Dago,dagoretti-corner
Nyayo,nyayo
Rongai,rongai
Ronga,rongai
Westi,westlands
Roysa,roysambu
Githu,githurai
