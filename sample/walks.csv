from,to,minutes
kencom,railways,8
kencom,odeon,5
kencom,gpo,7
railways,odeon,12
railways,gpo,14
odeon,gpo,9
