{"plan":{"wheels":[{"at":{"x":378,"y":340},"teeth":20,"material":"oak"},{"at":{"x":440,"y":390},"teeth":20,"material":"oak"},{"at":{"x":850,"y":420},"teeth":40,"material":"oak"},{"at":{"x":755,"y":348},"teeth":20,"material":"oak"},{"at":{"x":707,"y":271},"teeth":20,"material":"oak"},{"at":{"x":769,"y":258},"teeth":12,"material":"oak"},{"at":{"x":769,"y":258},"teeth":40,"material":"brass"},{"at":{"x":850,"y":170},"teeth":20,"material":"brass"},{"at":{"x":630,"y":588},"teeth":40,"material":"oak"},{"at":{"x":560,"y":665},"teeth":12,"material":"oak"},{"at":{"x":788,"y":665},"teeth":48,"material":"oak"},{"at":{"x":900,"y":655},"teeth":8,"material":"oak"},{"at":{"x":595,"y":174},"teeth":48,"material":"oak"},{"at":{"x":595,"y":174},"teeth":8,"material":"brass"},{"at":{"x":500,"y":115},"teeth":48,"material":"brass"},{"at":{"x":483,"y":499},"teeth":20,"material":"oak"},{"at":{"x":385,"y":518},"teeth":30,"material":"oak"},{"at":{"x":385,"y":518},"teeth":12,"material":"brass"},{"at":{"x":290,"y":560},"teeth":40,"material":"brass"}],"flywheels":[{"x":850,"y":170},{"x":900,"y":655}],"couplings":[["forge",{"cam":[true,false,false,false,false,false]}],["mill",{"cam":[false,true,false,false,true,false]}],["press",{"cam":[false,false,false,true,false,false]}],["saw",{"cam":[false,false,true,false,false,true]}],["loom",{"cam":[false,true,false,true,false,true]}],["carousel",{"cam":[false,false,true,false,true,false]}]]},"workshop":{"drive":{"pace":41723,"inertia":82,"stride":83403,"walked":507354185,"fatigue":0,"rest_left":0,"supplied":8784618295886,"to_machines":7204927798904,"to_friction":1416025530335},"trades":[["mill",{"orders":312,"earned":171985680}],["press",{"orders":170,"earned":483516000}],["saw",{"orders":346,"earned":1059894720}],["loom",{"orders":549,"earned":2182714800}],["clock",{"orders":0,"earned":3841077600}],["forge",{"orders":35,"earned":8153010000}],["carousel",{"orders":364,"earned":14556870000}]],"is_under_way":true},"purse":36183508800,"time":"2027-03-01T09:10:00.000252Z"}
