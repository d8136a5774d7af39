b3addbbf {"serial":1803891600000,"stint":1803891622500,"night":42,"winds":"turning","diary":{"fleet":{"companions":[{"balloon":{"place":{"spot":{"x":-140.38032301647735,"y":938.8775831991035},"height":325},"climb":0,"has_landed":false},"order":{"hold":325}},{"balloon":{"place":{"spot":{"x":1433.0959913150589,"y":539.7938363904041},"height":655},"climb":0,"has_landed":false},"order":{"hold":655}},{"balloon":{"place":{"spot":{"x":854.8862887309481,"y":-1020.3665296705111},"height":545},"climb":0,"has_landed":false},"order":{"hold":545}},{"balloon":{"place":{"spot":{"x":-714.4827961636845,"y":-475.5406714813863},"height":435},"climb":0,"has_landed":false},"order":{"hold":435}},{"balloon":{"place":{"spot":{"x":1963.1404955051296,"y":2080},"height":325},"climb":0,"has_landed":false},"order":{"hold":325}},{"balloon":{"place":{"spot":{"x":-9.461143052469822,"y":2600},"height":655},"climb":0,"has_landed":false},"order":{"hold":655}},{"balloon":{"place":{"spot":{"x":1274.5329675668538,"y":3120},"height":545},"climb":0,"has_landed":false},"order":{"hold":545}},{"balloon":{"place":{"spot":{"x":-708.5627374909457,"y":3640},"height":435},"climb":0,"has_landed":false},"order":{"hold":435}},{"balloon":{"place":{"spot":{"x":1685.3820478358728,"y":4160},"height":325},"climb":0,"has_landed":false},"order":{"hold":325}},{"balloon":{"place":{"spot":{"x":-1222.9358665079856,"y":4680},"height":655},"climb":0,"has_landed":false},"order":{"hold":655}}],"seconds":0},"time":0,"steps":[{"look":[{"eye":{"spot":{"x":372.53083834371347,"y":-378},"height":94.26},"forward":{"x":0,"y":1},"width":1280,"height":720,"focal":633.6,"horizon":223.48799999999997,"covers":[{"left":16,"top":16,"right":288,"bottom":267.890625},{"left":1078.453125,"top":16,"right":1264,"bottom":57.59375},{"left":1064,"top":68,"right":1264,"bottom":612},{"left":16,"top":480,"right":240,"bottom":704},{"left":264,"top":608.59375,"right":1016,"bottom":631.453125},{"left":487.2890625,"top":657.609375,"right":792.7109375,"bottom":704},{"left":0,"top":0,"right":0,"bottom":0}],"her":{"spot":{"x":372.53083834371347,"y":0},"height":30}},0]},{"drift":[{"hold":655},140]},{"look":[{"eye":{"spot":{"x":466.86868907038405,"y":-966.2110617602689},"height":544.0392000000004},"forward":{"x":0,"y":1},"width":1280,"height":720,"focal":633.6,"horizon":223.48799999999997,"covers":[{"left":16,"top":16,"right":288,"bottom":267.890625},{"left":1078.453125,"top":16,"right":1264,"bottom":57.59375},{"left":1064,"top":68,"right":1264,"bottom":612},{"left":16,"top":480,"right":240,"bottom":704},{"left":264,"top":608.59375,"right":1016,"bottom":631.453125},{"left":487.2890625,"top":657.609375,"right":792.7109375,"bottom":704},{"left":0,"top":0,"right":0,"bottom":0}],"her":{"spot":{"x":466.86868907038405,"y":-22.45106176026839},"height":383.60000000000025}},140]},{"drift":[{"hold":655},760]}],"glimpses":{"latest":[["hilltop",880],["low",900],["high",180],["middle",900]],"spells":[["hilltop",0],["low",0],["high",0],["middle",0],["low",1],["middle",1],["hilltop",1]],"corrections":[]}},"pose":{"time":900,"helm":{"own":{"hold":655}},"gaze":{"bearing":3.377737443121047,"tilt":0.17},"turning":{"bearing":3.713107661118111,"briskness":3.5},"is_hurrying":true,"chosen":"home"},"outcome":{"has_landed":false,"meters":[2288,1892,655],"visits":[],"winds":[0,1,2,3,4,5]}}