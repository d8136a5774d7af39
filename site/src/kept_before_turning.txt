565e206f {"serial":1803891601000,"night":42,"diary":{"fleet":{"companions":[{"balloon":{"place":{"spot":{"x":-144.21423024423706,"y":969.3031378594156},"height":325},"climb":0,"has_landed":false},"order":{"hold":325}},{"balloon":{"place":{"spot":{"x":1463.1324323416977,"y":566.6958591184004},"height":655},"climb":0,"has_landed":false},"order":{"hold":655}},{"balloon":{"place":{"spot":{"x":834.0261306258988,"y":-995.7084062020277},"height":545},"climb":0,"has_landed":false},"order":{"hold":545}},{"balloon":{"place":{"spot":{"x":-743.6236749416726,"y":-477.93667005969655},"height":435},"climb":0,"has_landed":false},"order":{"hold":435}},{"balloon":{"place":{"spot":{"x":1959.306588277371,"y":2110.42555466031},"height":325},"climb":0,"has_landed":false},"order":{"hold":325}},{"balloon":{"place":{"spot":{"x":20.57529797416897,"y":2626.9020227279952},"height":655},"climb":0,"has_landed":false},"order":{"hold":655}},{"balloon":{"place":{"spot":{"x":1253.6728094618045,"y":3144.6581234684845},"height":545},"climb":0,"has_landed":false},"order":{"hold":545}},{"balloon":{"place":{"spot":{"x":-737.7036162689337,"y":3637.6040014216915},"height":435},"climb":0,"has_landed":false},"order":{"hold":435}},{"balloon":{"place":{"spot":{"x":1681.5481406081142,"y":4190.425554660314},"height":325},"climb":0,"has_landed":false},"order":{"hold":325}},{"balloon":{"place":{"spot":{"x":-1192.8994254813467,"y":4706.902022728},"height":655},"climb":0,"has_landed":false},"order":{"hold":655}}],"seconds":10},"time":10,"steps":[{"look":[{"eye":{"spot":{"x":372.53083834371347,"y":-378},"height":94.26},"forward":{"x":0,"y":1},"width":1280,"height":720,"focal":633.6,"horizon":223.48799999999997,"covers":[{"left":16,"top":16,"right":288,"bottom":267.890625},{"left":1078.453125,"top":16,"right":1264,"bottom":57.59375},{"left":1064,"top":68,"right":1264,"bottom":612},{"left":16,"top":480,"right":240,"bottom":704},{"left":264,"top":608.59375,"right":1016,"bottom":631.453125},{"left":487.2890625,"top":657.609375,"right":792.7109375,"bottom":704},{"left":0,"top":0,"right":0,"bottom":0}],"her":{"spot":{"x":372.53083834371347,"y":0},"height":30}},10]},{"drift":[{"hold":545},180]},{"look":[{"eye":{"spot":{"x":1170.4116442220484,"y":-780.2867537205983},"height":676.3272000000006},"forward":{"x":-0.7387281745546753,"y":0.6740034748568564},"width":1280,"height":720,"focal":633.6,"horizon":223.48799999999997,"covers":[{"left":16,"top":16,"right":288,"bottom":267.890625},{"left":1078.453125,"top":16,"right":1264,"bottom":57.59375},{"left":1064,"top":68,"right":1264,"bottom":612},{"left":16,"top":480,"right":240,"bottom":704},{"left":264,"top":608.59375,"right":1016,"bottom":631.453125},{"left":487.2890625,"top":657.609375,"right":792.7109375,"bottom":704},{"left":0,"top":0,"right":0,"bottom":0}],"her":{"spot":{"x":350.3051739584295,"y":-32.03505607351007},"height":487.60000000000053}},190]},{"drift":[{"hold":545},260]},{"drift":[{"hold":435},160]},{"look":[{"eye":{"spot":{"x":319.3292054820063,"y":268.3201062926682},"height":609.4199659736263},"forward":{"x":-0.9326904882455394,"y":0.36067776911849925},"width":1280,"height":720,"focal":633.6,"horizon":223.48799999999997,"covers":[{"left":16,"top":16,"right":288,"bottom":267.890625},{"left":1078.453125,"top":16,"right":1264,"bottom":57.59375},{"left":1064,"top":68,"right":1264,"bottom":612},{"left":16,"top":480,"right":240,"bottom":704},{"left":264,"top":608.59375,"right":1016,"bottom":631.453125},{"left":487.2890625,"top":657.609375,"right":792.7109375,"bottom":704},{"left":0,"top":0,"right":0,"bottom":0}],"her":{"spot":{"x":-637.6111955383258,"y":638.3754819710704},"height":434.99997324970616}},610]},{"drift":[{"hold":545},40]},{"drift":[{"hold":655},140]},{"drift":[{"hold":220},40]},{"drift":[{"hold":655},120]},{"drift":[{"hold":220},140]},{"drift":[{"hold":80},120]}]},"pose":{"time":1210,"helm":"trial","gaze":{"bearing":0.8879938714396337,"tilt":0.17},"turning":{"bearing":0.9464136224378898,"briskness":0.25},"is_hurrying":true},"outcome":{"has_landed":false,"meters":[-70,1633,80],"visits":[{"sight":9,"second":638},{"sight":5,"second":805}],"winds":[0,1,2,3,4,5]}}