date,level,change,from,to,name,district,share,back_share
2001-01-01,district,open,,D10,Butare Town,,,
2001-01-01,district,open,,D11,Maraba,,,
2001-01-01,district,open,,D12,Save,,,
2001-01-01,facility,open,,F100,Rango Health Centre,D10,,
2001-01-01,facility,open,,F101,Simbi Health Centre,D11,,
2001-01-01,facility,open,,F102,Save Health Centre,D12,,
2006-01-01,district,merge,D10,D24,Huye,,,50
2006-01-01,district,merge,D11,D24,Huye,,,40
2006-01-01,district,split,D12,D24,Huye,,25,10
2006-01-01,district,split,D12,D22,Gisagara,,75,
2006-01-01,facility,transfer,F102,F102,Save Health Centre,D22,,
2010-07-01,facility,split,F100,F200,Rango Health Centre,D24,60,
2010-07-01,facility,split,F100,F201,Tumba Health Post,D24,40,
2012-03-01,facility,rename,F101,F202,Simbi Medical Centre,D24,,
2014-01-01,facility,open,,F100,Ndora Health Post,D22,,
2018-01-01,facility,split,F102,F102,Save Health Centre,D22,,
2018-01-01,facility,split,F102,F203,Munazi Health Post,D22,,
2022-01-01,facility,close,F201,,,,,
