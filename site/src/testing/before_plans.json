{"scrub_number":1,"season":{"land":{"boulders":[{"place":{"x":-92.72367337241563,"y":718.1340660715709},"radius":36.275967662130114,"variety":3913},{"place":{"x":253.2788263378573,"y":-200.12855054721447},"radius":36.126638830559,"variety":3811},{"place":{"x":-321.214794984614,"y":953.6141899212531},"radius":40.545964603983606,"variety":9572},{"place":{"x":-649.4884330798044,"y":361.87425392518026},"radius":42.25209022894894,"variety":8905},{"place":{"x":15.633208803585614,"y":287.68973190252524},"radius":20.091854549352192,"variety":637},{"place":{"x":242.94241613338673,"y":354.7915114378169},"radius":27.09392696231128,"variety":3874},{"place":{"x":-1045.7396449066096,"y":-7.510916282186338},"radius":40.21521273572033,"variety":109},{"place":{"x":254.61946460307567,"y":523.5595300862378},"radius":40.91240827665759,"variety":6491},{"place":{"x":942.165979293974,"y":-16.405154383547895},"radius":24.131510687235963,"variety":3840},{"place":{"x":138.39731123462158,"y":-238.1736463754987},"radius":30.197593670993438,"variety":4944},{"place":{"x":573.6675277937774,"y":222.8839092353502},"radius":34.52299103165518,"variety":5050},{"place":{"x":-176.2659036674152,"y":-573.5002657526278},"radius":31.323804616321652,"variety":2147},{"place":{"x":-610.5357194044333,"y":-830.7260403503226},"radius":34.50078416739503,"variety":8984},{"place":{"x":-386.6348524425537,"y":166.15549079733955},"radius":24.352625872835326,"variety":5270},{"place":{"x":-558.3574948022621,"y":594.0145417550431},"radius":38.7776974562443,"variety":3809},{"place":{"x":-470.74315928476017,"y":869.7081940564387},"radius":43.04949936294305,"variety":5634},{"place":{"x":-99.58709798546633,"y":991.0361964044324},"radius":39.67109306238627,"variety":1622},{"place":{"x":-434.56371276170546,"y":-201.18142599475675},"radius":20.575420705971993,"variety":9812},{"place":{"x":-142.95967897948782,"y":567.6987179189276},"radius":43.991676338285814,"variety":8265},{"place":{"x":-27.6134347198542,"y":-597.3633458378416},"radius":18.46413487886942,"variety":8212},{"place":{"x":13.378896139126866,"y":831.2484600402447},"radius":26.198106850136632,"variety":5082},{"place":{"x":-796.9446796863424,"y":-449.56817073503686},"radius":40.224802810256584,"variety":5897},{"place":{"x":-681.6947340560649,"y":215.88052917510282},"radius":34.189935460127664,"variety":1696},{"place":{"x":446.45466818835496,"y":143.8705598777969},"radius":19.28618757118087,"variety":9990},{"place":{"x":341.22326102319545,"y":-337.4316906165464},"radius":33.91589805639762,"variety":2361},{"place":{"x":471.9461066850737,"y":-749.0620467541844},"radius":24.117973049036458,"variety":7182},{"place":{"x":-636.8284304375412,"y":-122.35807276014326},"radius":38.47673803993936,"variety":2179},{"place":{"x":152.54314541543613,"y":-476.9031117935911},"radius":40.17704413397341,"variety":5400},{"place":{"x":825.603036717263,"y":-680.2920550528378},"radius":27.810153644104116,"variety":729},{"place":{"x":520.274746554377,"y":-388.7671432235491},"radius":23.097444777196742,"variety":5527},{"place":{"x":-984.9944099209521,"y":99.11779864875832},"radius":28.654259281721025,"variety":205},{"place":{"x":-553.7559228798882,"y":-491.0113705814378},"radius":39.70956524123343,"variety":3786},{"place":{"x":-240.45134781193838,"y":-387.88604660187747},"radius":42.70928699475106,"variety":5017},{"place":{"x":962.1467991682756,"y":223.9507680247013},"radius":35.76303520346987,"variety":6267}],"thickets":[{"place":{"x":371.00841598186787,"y":-92.30895938695907},"radius":61.86529395219259,"variety":7707},{"place":{"x":-157.01619446806347,"y":293.5177799306829},"radius":37.06156171517116,"variety":9246},{"place":{"x":762.9178298353314,"y":-430.8630439659498},"radius":41.546324197999866,"variety":4802},{"place":{"x":-363.1729420793226,"y":677.6038464921836},"radius":45.91209243513792,"variety":3947},{"place":{"x":-148.4931625310723,"y":-696.3585842769778},"radius":44.5877275569001,"variety":7347},{"place":{"x":96.33107552699366,"y":534.4953100868511},"radius":55.732832445578865,"variety":926},{"place":{"x":-404.55164198349854,"y":285.6842332289682},"radius":45.09367394125975,"variety":2753},{"place":{"x":-776.7778050645568,"y":60.693040747686695},"radius":54.649121445118155,"variety":2440},{"place":{"x":-706.5985467983063,"y":729.4186459343243},"radius":42.47230750297038,"variety":3946},{"place":{"x":-986.2291139302628,"y":-200.9850028267244},"radius":60.929165515816194,"variety":8212},{"place":{"x":230.41336887682124,"y":196.9397090237478},"radius":55.323389400044135,"variety":1007},{"place":{"x":-31.525985642837313,"y":-458.35877769773316},"radius":50.711424509606616,"variety":2240},{"place":{"x":809.4953286078681,"y":430.4625474486748},"radius":48.92610623395817,"variety":4564},{"place":{"x":291.63093385704605,"y":47.66412733707529},"radius":38.18731115372493,"variety":7686},{"place":{"x":-400.85547375167675,"y":-590.2749360511909},"radius":44.18023906712632,"variety":139},{"place":{"x":-791.7625769790542,"y":-111.80343298333801},"radius":57.39600534736687,"variety":1133},{"place":{"x":51.683804153348234,"y":-735.8629323237495},"radius":42.652086503015425,"variety":4582},{"place":{"x":407.56247736171923,"y":308.9151153810199},"radius":64.24713875007618,"variety":3201},{"place":{"x":-370.75244387285915,"y":24.23132535899425},"radius":55.32465443630174,"variety":6093},{"place":{"x":676.5479775177472,"y":-42.01794670438094},"radius":50.86951087149324,"variety":8306},{"place":{"x":-303.0966001356615,"y":-164.3259816963982},"radius":55.351818648700075,"variety":3380},{"place":{"x":559.1600931312732,"y":-838.9864427906572},"radius":39.65819399915475,"variety":2945},{"place":{"x":-112.23148199422891,"y":-930.1969536357141},"radius":58.89304109809815,"variety":1233},{"place":{"x":584.8336642114207,"y":428.3880531575994},"radius":67.75178492964864,"variety":7166},{"place":{"x":-593.0105090971894,"y":-276.7952732676644},"radius":52.930974115134944,"variety":9276},{"place":{"x":348.91862520843665,"y":760.0928671944904},"radius":44.94364252093368,"variety":5288},{"place":{"x":-473.5278683378542,"y":-848.2521711491949},"radius":45.11641714411349,"variety":8637},{"place":{"x":-277.7498890324074,"y":809.9231567438493},"radius":53.86219383081239,"variety":161},{"place":{"x":-774.6423084725935,"y":511.52545845474333},"radius":50.337041172165684,"variety":2526},{"place":{"x":642.9887734191768,"y":625.08516018927},"radius":58.905916100360585,"variety":9086},{"place":{"x":419.0829639936023,"y":550.9955129448947},"radius":65.07215031516887,"variety":2938},{"place":{"x":225.36866168215033,"y":-641.1295691273158},"radius":43.207756662214805,"variety":4498},{"place":{"x":-424.7318233640822,"y":509.5820912569572},"radius":58.383355838048175,"variety":7874},{"place":{"x":720.212929145765,"y":286.28649720747956},"radius":56.25280965856102,"variety":771},{"place":{"x":-109.4630703010762,"y":-309.0993501054888},"radius":49.98030943244059,"variety":6675},{"place":{"x":918.3049688532728,"y":-359.8072436275769},"radius":50.59477285956583,"variety":494},{"place":{"x":778.2718496167441,"y":-228.43294982206126},"radius":60.70007015736158,"variety":2247},{"place":{"x":153.4354911984669,"y":1034.7873801172245},"radius":39.838525693885884,"variety":1599},{"place":{"x":535.6249008150188,"y":-213.99244232945554},"radius":40.458642645549695,"variety":8555},{"place":{"x":-1.7257983592710857,"y":416.1534439715233},"radius":43.66608881642396,"variety":9896},{"place":{"x":49.61316133784617,"y":668.5110826089708},"radius":35.536381398784464,"variety":7001},{"place":{"x":-256.0593225119302,"y":-883.1604256339449},"radius":36.77536539853837,"variety":9065},{"place":{"x":449.05912933315795,"y":-482.9428117799016},"radius":44.095253320016695,"variety":9868},{"place":{"x":-560.9149342928038,"y":72.12157804172065},"radius":55.825004823851174,"variety":7267},{"place":{"x":158.152166255838,"y":821.5348572754841},"radius":54.297707833397126,"variety":788},{"place":{"x":-888.5311187878993,"y":379.981868941931},"radius":35.23626549885596,"variety":650},{"place":{"x":563.473481151093,"y":-560.4158121088514},"radius":37.1502492768994,"variety":9405},{"place":{"x":816.2029792236843,"y":150.9545351217989},"radius":47.04916485053216,"variety":1393},{"place":{"x":893.4335272369603,"y":-537.58515753452},"radius":56.75264342716768,"variety":7774},{"place":{"x":98.16607904625391,"y":-914.0700770498277},"radius":53.924405974145486,"variety":2759},{"place":{"x":329.8934583783802,"y":-880.241886849027},"radius":41.10176517663238,"variety":2919},{"place":{"x":-212.86812792343224,"y":410.86663861322637},"radius":40.67580733071871,"variety":4129},{"place":{"x":-415.28103498515134,"y":-332.5025347310393},"radius":61.81037111446874,"variety":748},{"place":{"x":517.9279880425833,"y":851.7118309124335},"radius":43.019310847006295,"variety":7497},{"place":{"x":678.0208175531269,"y":-670.0666692489441},"radius":53.34445820864802,"variety":6381},{"place":{"x":-808.8941546658153,"y":-299.5049193780091},"radius":53.51769184791952,"variety":5072},{"place":{"x":304.7448910254942,"y":960.1778790622207},"radius":42.6632633787509,"variety":4414},{"place":{"x":353.5488100862738,"y":-593.4858044386636},"radius":39.24442906995385,"variety":3110}]},"mother":{"place":{"x":0,"y":0},"speed":0,"course":0,"balance":{"heading":0,"curl":0,"spin":0},"stance":"sitting"},"belly":0,"prey":[{"kind":"seeds","place":{"x":311.2427024631796,"y":-3.524525699453072},"heading":143,"age":176,"fright":0},{"kind":"seeds","place":{"x":602.3885982893084,"y":325.1885017872185},"heading":304,"age":49,"fright":0},{"kind":"seeds","place":{"x":-532.9523761804439,"y":138.44736100799776},"heading":118,"age":312,"fright":0},{"kind":"seeds","place":{"x":-684.6138459663847,"y":39.462225623782395},"heading":119,"age":582,"fright":0},{"kind":"seeds","place":{"x":53.81937542210731,"y":427.31316058720773},"heading":162,"age":217,"fright":0},{"kind":"seeds","place":{"x":527.2249480597476,"y":34.89505568226162},"heading":96,"age":229,"fright":0},{"kind":"seeds","place":{"x":340.55413356206867,"y":-409.25600885059305},"heading":306,"age":699,"fright":0},{"kind":"seeds","place":{"x":606.9590676079264,"y":296.5950542789997},"heading":4,"age":855,"fright":0},{"kind":"seeds","place":{"x":-433.5491760353648,"y":-528.7023457682757},"heading":91,"age":875,"fright":0},{"kind":"beetle","place":{"x":588.9796028146825,"y":-117.81444794013527},"heading":1041.5061755809,"age":4229,"fright":0},{"kind":"beetle","place":{"x":231.73684219323985,"y":-310.5429615587038},"heading":875.5359902866808,"age":4075,"fright":0},{"kind":"beetle","place":{"x":-41.544925576933956,"y":793.7928629676145},"heading":961.0579028730077,"age":4085,"fright":0},{"kind":"beetle","place":{"x":38.101627247782574,"y":-379.2718017457743},"heading":1233.1392945315413,"age":3619,"fright":0},{"kind":"beetle","place":{"x":301.39112089906666,"y":476.782965622436},"heading":1024.9907348325678,"age":4215,"fright":0},{"kind":"beetle","place":{"x":624.2646189442837,"y":148.82992615018438},"heading":859.6428768464544,"age":3537,"fright":0},{"kind":"beetle","place":{"x":419.96026024705316,"y":-455.5932997047714},"heading":1086.8376251270274,"age":4176,"fright":0},{"kind":"beetle","place":{"x":41.014261787088415,"y":553.9943044611446},"heading":980.214972812536,"age":3611,"fright":0},{"kind":"beetle","place":{"x":726.7973197679433,"y":419.3970677131426},"heading":868.1076680222229,"age":4272,"fright":0},{"kind":"dragonfly","place":{"x":-618.5830627904685,"y":-389.9533670046627},"heading":836.4401189213509,"age":4203,"fright":0},{"kind":"dragonfly","place":{"x":-470.9473089527592,"y":-251.6416217659497},"heading":788.9823898848801,"age":4083,"fright":0},{"kind":"dragonfly","place":{"x":-824.2706573358299,"y":-355.67122082428773},"heading":973.9979675967977,"age":3673,"fright":0},{"kind":"dragonfly","place":{"x":620.1718377087915,"y":239.93298909082378},"heading":1283.6378224361908,"age":4318,"fright":0},{"kind":"lizard","place":{"x":231.85230559552642,"y":859.0848867726621},"heading":1068.9255561352945,"age":4057,"fright":0},{"kind":"lizard","place":{"x":0.4489736364888607,"y":706.5827487456021},"heading":1022.0527670207337,"age":3810,"fright":0},{"kind":"lizard","place":{"x":14.654257992183929,"y":-985.5574141498167},"heading":1179.6139096733011,"age":3549,"fright":0},{"kind":"lizard","place":{"x":-576.3245545993431,"y":27.126541054283777},"heading":435.1689204065997,"age":3775,"fright":0},{"kind":"lizard","place":{"x":878.1091280663219,"y":-164.1430932715694},"heading":893.1226454831709,"age":4125,"fright":0}],"clutch":{"eggs":[{"warmth":28625,"growth":21112586,"chill":1364981,"is_cracked":false,"fate":"waiting"},{"warmth":28625,"growth":21112586,"chill":1364981,"is_cracked":false,"fate":"waiting"},{"warmth":28872,"growth":24974415,"chill":0,"is_cracked":false,"fate":"waiting"},{"warmth":28872,"growth":24974415,"chill":0,"is_cracked":false,"fate":"waiting"},{"warmth":28640,"growth":15134294,"chill":1092407,"is_cracked":false,"fate":"waiting"},{"warmth":28753,"growth":18355627,"chill":0,"is_cracked":false,"fate":"waiting"},{"warmth":28753,"growth":15163627,"chill":0,"is_cracked":false,"fate":"waiting"},{"warmth":28635,"growth":11734463,"chill":1227828,"is_cracked":false,"fate":"waiting"},{"warmth":28872,"growth":15398415,"chill":0,"is_cracked":false,"fate":"waiting"},{"warmth":28872,"growth":15398415,"chill":0,"is_cracked":false,"fate":"waiting"},{"warmth":28632,"growth":5282013,"chill":1273756,"is_cracked":false,"fate":"waiting"},{"warmth":28625,"growth":5152586,"chill":1364981,"is_cracked":false,"fate":"waiting"}]},"diaries":[{"minutes":3420,"cover_total":0,"coldest":12966,"hourly_warmth":[33000,27299,24614,23823,24174,25144,26366,27538,28475,29044,29210,28973,28351,27381,26125,24658,23062,21442,19876,18462,17282,16407,15899,15840,16268,17168,18484,20112,21930,23788,25537,27039,28172,28855,29053,28766,28018,26858,25353,23590,21681,19726,17849,16153,14738,13688,13079,13006,13519,14601,16179,18133,20311,22531,24635,26442,27806,28625]},{"minutes":3420,"cover_total":0,"coldest":12966,"hourly_warmth":[33000,27299,24614,23823,24174,25144,26366,27538,28475,29044,29210,28973,28351,27381,26125,24658,23062,21442,19876,18462,17282,16407,15899,15840,16268,17168,18484,20112,21930,23788,25537,27039,28172,28855,29053,28766,28018,26858,25353,23590,21681,19726,17849,16153,14738,13688,13079,13006,13519,14601,16179,18133,20311,22531,24635,26442,27806,28625]},{"minutes":3420,"cover_total":342000,"coldest":23060,"hourly_warmth":[33000,34975,36169,36891,37329,37593,37749,37845,37905,37873,34555,32207,30308,28561,26821,25323,24406,23852,23516,23312,23188,23124,23064,23060,23060,23060,23060,23091,23731,24876,26192,27435,28414,29001,29142,28820,28052,26877,25460,24490,23902,23545,23333,23202,23131,23071,23060,23060,23060,23060,23060,23060,23329,24367,25752,27118,28214,28872]},{"minutes":3420,"cover_total":342000,"coldest":23060,"hourly_warmth":[33000,34975,36169,36891,37329,37593,37749,37845,37905,37873,34555,32207,30308,28561,26821,25323,24406,23852,23516,23312,23188,23124,23064,23060,23060,23060,23060,23091,23731,24876,26192,27435,28414,29001,29142,28820,28052,26877,25460,24490,23902,23545,23333,23202,23131,23071,23060,23060,23060,23060,23060,23060,23329,24367,25752,27118,28214,28872]},{"minutes":3420,"cover_total":20520,"coldest":13569,"hourly_warmth":[33000,27755,25306,24606,24962,25891,27043,28152,29038,29572,29530,29165,28466,27452,26169,24701,23145,21585,20094,18752,17636,16809,16329,16271,16672,17518,18754,20286,22034,23834,25566,27056,28184,28862,29057,28769,28020,26858,25356,23642,21806,19946,18173,16573,15239,14249,13675,13606,14088,15104,16588,18425,20490,22650,24707,26484,27830,28640]},{"minutes":3420,"cover_total":177840,"coldest":18201,"hourly_warmth":[33000,31286,30619,30616,31012,31619,32279,32898,33380,33636,31989,30655,29369,27997,26498,25014,23770,22697,21770,20986,20356,19897,19628,19585,19783,20210,20838,21635,22848,24345,25878,27246,28298,28929,29098,28793,28034,26867,25409,24059,22833,21715,20702,19817,19096,18569,18261,18217,18458,18974,19729,20667,21862,23480,25212,26790,28016,28753]},{"minutes":3420,"cover_total":177840,"coldest":18201,"hourly_warmth":[33000,31286,30619,30616,31012,31619,32279,32898,33380,33636,31989,30655,29369,27997,26498,25014,23770,22697,21770,20986,20356,19897,19628,19585,19783,20210,20838,21635,22848,24345,25878,27246,28298,28929,29098,28793,28034,26867,25409,24059,22833,21715,20702,19817,19096,18569,18261,18217,18458,18974,19729,20667,21862,23480,25212,26790,28016,28753]},{"minutes":3420,"cover_total":10260,"coldest":13266,"hourly_warmth":[33000,27522,24956,24210,24563,25513,26697,27845,28757,29307,29368,29067,28406,27415,26147,24680,23102,21508,19980,18605,17458,16605,16112,16054,16469,17344,18619,20199,21978,23819,25555,27050,28181,28860,29055,28767,28019,26858,25354,23617,21740,19831,18007,16359,14986,13966,13373,13305,13804,14852,16383,18279,20397,22597,24675,26466,27820,28635]},{"minutes":3420,"cover_total":342000,"coldest":23060,"hourly_warmth":[33000,34975,36169,36891,37329,37593,37749,37845,37905,37873,34555,32207,30308,28561,26821,25323,24406,23852,23516,23312,23188,23124,23064,23060,23060,23060,23060,23091,23731,24876,26192,27435,28414,29001,29142,28820,28052,26877,25460,24490,23902,23545,23333,23202,23131,23071,23060,23060,23060,23060,23060,23060,23329,24367,25752,27118,28214,28872]},{"minutes":3420,"cover_total":342000,"coldest":23060,"hourly_warmth":[33000,34975,36169,36891,37329,37593,37749,37845,37905,37873,34555,32207,30308,28561,26821,25323,24406,23852,23516,23312,23188,23124,23064,23060,23060,23060,23060,23091,23731,24876,26192,27435,28414,29001,29142,28820,28052,26877,25460,24490,23902,23545,23333,23202,23131,23071,23060,23060,23060,23060,23060,23060,23329,24367,25752,27118,28214,28872]},{"minutes":3420,"cover_total":6840,"coldest":13166,"hourly_warmth":[33000,27450,24844,24084,24435,25391,26578,27736,28661,29219,29316,29035,28388,27404,26140,24672,23086,21476,19940,18553,17397,16538,16040,15982,16401,17284,18571,20168,21963,23811,25551,27047,28179,28858,29054,28767,28019,26858,25354,23610,21719,19799,17955,16291,14904,13874,13276,13205,13709,14770,16316,18231,20372,22581,24666,26461,27817,28632]},{"minutes":3420,"cover_total":0,"coldest":12966,"hourly_warmth":[33000,27299,24614,23823,24174,25144,26366,27538,28475,29044,29210,28973,28351,27381,26125,24658,23062,21442,19876,18462,17282,16407,15899,15840,16268,17168,18484,20112,21930,23788,25537,27039,28172,28855,29053,28766,28018,26858,25353,23590,21681,19726,17849,16153,14738,13688,13079,13006,13519,14601,16179,18133,20311,22531,24635,26442,27806,28625]}],"now":3420,"has_begun":true,"meals":0,"returns":0,"ticks_into_minute":0,"has_been_away":false,"last_raid_day":0,"rng":[12937216203594175903,17754882111933430736,2717039784890199458,15326081830011259778]}}