AD ADO ADORN AEON AEONS AERO AERY AFIRE AFORE AFT AFTER AGIN AGIST AGO AGONY AH AID AIDE AIDER AIR
AIRED AIRS AIRY AIT AITS ALE ALERT ALES ALOE ALOES ALOFT ALONE ALONG ALOW ALSO ALT ALTER ALTO AN AND
ANEW ANGRY ANGST ANI ANIGH ANKLE ANKLES ANOLE ANOLES ANT ANTE ANTI ANTIS ANTLER ANTRE ANTS ANTSY ANY
APT ARE ARGON ARID ARIGHT ARK ART ARTS AS ASH ASHING ASK ASKEW ASP ASTIR AT ATE ATONE ATONER ATOP
ATOPY AW AWE AWED AWES AWL AWLS AWN AWNED AWNS AWOKE AWOKEN AWRY AY AYE DAIRY DAL DANG DARE DARN DAW
DAWN DAY DEAF DEAN DEAR DEARY DEF DEFY DEIFY DEN DENARY DENY DEW DEWY DIARY DIE DIN DINAR DINE DINER
DIRE DO DOG DON DONA DONG DONGA DORY DRAG DRAGON DRAIN DRAW DRAWN DRAY DREW DREY DRY DWARF DYE DYER
DYNE EAR EARL EARN EAT EDIFY EFT EL ELAN ELANS ELF ELK ELKS ELS EN END ENOW ENROL EON EONS ER ERA
ERN ETA EW FA FAD FADE FADER FADO FAIN FAIR FAIRY FAKE FAKER FAKES FALSE FALTER FAN FANE FANES FANG
FANS FAR FARE FARED FARO FAS FAT FATE FAWN FAWNED FAWNER FAWNS FAY FEAR FEAT FED FELON FELONS FELT
FEN FEND FENS FERAL FERN FERNY FETAL FETOR FEW FEY FID FIE FIEND FIERY FIN FIND FINDER FINE FINED
FINER FINERY FIR FIRE FIRED FLAG FLAGON FLAK FLAKE FLAKES FLAN FLANK FLANKS FLANS FLARE FLASK FLAT
FLAW FLAWS FLAY FLEA FLEAS FLEW FLOAT FLOE FLOES FLOG FLORA FLORET FLOW FLOWN FLOWS FLY FOAL FOALS
FOE FOES FOETAL FOG FOLATE FOLD FOLK FOLKS FOND FONT FOR FORA FORAY FORD FORE FORK FORT FORTE FOWL
FOWLS FRANK FRAY FRAYED FREAK FRET FRIED FRIEND FRO FROG FROND FRONT FRY GAD GAIN GAINS GAIT GAITS
GAL GAOL GAR GARISH GARS GARTH GARTHS GAS GASH GAT GAY GHAT GHATS GIANT GIANTS GIN GINS GIRT GIRTH
GIRTHS GIST GIT GITS GLAD GLAND GLORY GNARL GNARLY GNASH GNAT GNATS GO GOAD GOAL GOD GODLY GOLD GOLF
GORY GRAD GRAIN GRAINS GRAN GRAND GRANS GRANT GRANTS GRATIN GRATIS GRAY GRIN GRINS GRIST GRIT GRITS
GROAN GYRO HA HAG HAGS HAIR HAIRS HANG HANGS HARING HART HARTS HAS HAST HAT HATING HATS HI HINT
HINTS HIS HIST HIT HITS ID IDEA IF IN INFER INS INSTAR INTO INWARD ION IONS IOTA IOTAS IRE IRED IS
IT ITS JAG JAGS JAR JARS JIG JIGS JIN JINS KALE KALES KAON KAONS KART KEA KEAS KEN KENO KENS KERN
KNELT KNEW KNOT KNOW KNOWS KOA KOAN KOANS KOAS KRAFT KRONA KRONE LA LAD LADY LAG LAKE LAKER LAKES
LAND LANE LANES LANK LANKER LARD LARDY LARGO LARK LASE LATE LATER LAW LAWN LAWNS LAWS LAY LEA LEAF
LEAFS LEAK LEAKS LEAN LEANS LEANT LEARN LEARNT LEAS LEFT LEK LEKS LENS LENT LET LO LOAD LOAF LOAFER
LOAFS LOAN LOANER LOANS LOFT LOFTER LOG LOGY LONE LONER LONG LORD LORDY LORE LORN LOSE LOT LOW LOWS
NADIR NAE NAG NAGS NAH NAP NAPS NARD NARK NARY NASTY NAW NAY NAYS NEAR NEAT NERD NERDY NET NEW NEWS
NIGH NIGHT NIGHTS NIP NIPS NIT NITS NO NOD NOEL NOELS NOES NOG NOISY NOR NOSE NOSY NOT NOTE NOW NOWT
NTH OAF OAFS OAK OAKEN OAKS OAR OAST OAT OATER OATS OF OFT OFTEN OK OLD OLE ON ONE ONES ONLY OP OPS
OPT OPTS OR ORAL ORATE ORE ORGAN ORNATE ORT OW OWE OWES OWL OWLS OWN OWNS OY PA PAIN PAINS PAINT
PAINTS PAN PANS PANSY PANT PANTO PANTOS PANTS PAS PAST PASTY PAT PATIO PATIOS PATS PATSY PAW PAWN
PAWNS PAWS PAY PAYS PI PIANO PIANOS PIN PINOT PINOTS PINS PINT PINTO PINTOS PINTS PION PISTON PIT
PITA PITAS PITON PITONS PITS PITY POI POINT POINTS PONS PONY POST POSY POT POTS POW PSI RAD RADON
RAFT RAG RAGS RAH RAID RAIN RAINED RAINS RAINY RAJ RAKE RALE RAN RAND RANDY RANG RANGY RANI RANIS
RANK RANKLE RANT RANTS RASH RAT RATE RATEL RATING RATS RAW RAY RAYED RAYON RE READ READY REAL RED
REF REFIND REFT REIN RENAL REND RENT RENTAL REWIND RIA RIAS RID RIDE RIFE RIG RIGHT RIGHTS RIGS RIND
RING RINGS ROAD ROAN ROD ROE ROLE ROT ROTA ROTE ROYAL RYA RYE SAFE SAG SAINT SAKE SAL SALE SALON
SANE SANG SANK SAP SARI SARIN SAT SATIN SATING SAW SAWN SAY SEA SEAL SELF SEN SEW SEWN SH SHAG SHIN SHIRT
SIGH SIGHT SIGN SIN SING SIP SIR SIT SITAR SKA SKEW SLAKE SLAW SLEW SLOE SLOW SNAG SNAKE SNAP SNEAK
SNIP SNIT SNOT SNOW SNOWY SO SOAK SOAP SOAPY SOFA SOL SOLAN SOLE SON SONE SOP SOT SOW SOWN SOY SOYA
SPA SPAN SPAT SPAWN SPAY SPIN SPINY SPIT SPOT SPY STAG STAIN STAIR STAR STAY STING STIR STOA STONY
STOP STOW STRAIN STRING STY SWAIN SWALE SWAN SWANK SWAP SWAT SWAY SWOP SWOT TA TAEL TAG TAGS TAHR
TAHRS TAJ TAKE TAKEN TAKER TALE TALK TALON TAN TANG TANGS TANK TANKER TANS TANSY TAO TAP TAPS TAR
TARE TARING TARN TARNS TARO TARS TARSI TAW TAWNY TAWS TEA TEAK TEAL TEAR TEN TENOR TERN THAN THIN
THING THINGS THINS THIS TI TIG TIN TING TINGS TINS TINY TIP TIPS TIPSY TIS TO TOE TOKE TOKEN TOLE
TON TONAL TONE TONER TONS TONY TOP TOPS TOR TORE TORN TOW TOWN TOWNS TOWS TOY TOYS TRAIN TRAINS
TRANS TRASH TREK TRIG TRIGS TSAR TWAIN TWAS TWIN TWINS TWO TWOS TYPO TYPOS WAD WADE WADER WADI WAFER
WAIN WAINS WAIST WAIT WAITS WAKE WAKEN WAKENS WAKES WALE WALES WALK WALKS WAN WAND WANDER WANE WANED
WANES WANT WANTS WAR WARD WARDEN WARE WARN WARNED WARY WAS WASP WASPY WATS WAY WAYS WE WEAK WEAL
WEALS WEAN WEANS WEAR WEARY WED WEIR WEIRD WEN WEND WENS WIDE WIDEN WIDER WIFE WIN WIND WINDER WINDY
WINE WINED WINERY WINEY WINS WIRE WIRED WIRY WISP WISPY WIST WIT WITS WOE WOES WOK WOKE WOKEN WOKS
WOLF WOLFS WON WONT WOT WREN WRY WYE WYND YA YANG YAP YAPS YARD YARE YARN YARNED YAW YAWED YAWN
YAWNED YAWNER YAWNS YAWP YAWPS YAWS YE YEA YEAN YEAR YEARN YEN YER YEW YIN YIP YIPS YO YOGA YON YOND
YOW
AFRO ANKLET DANGLY DEFRAY FAERY FAIRED FETA FLAKER FOGY FONDLY FRAT GONAD LATKE OATEN OKRA PANTY
PINY PIONS POINTY POSIT REIFY SANITY SATINY TALKER TOWNY WAIF WINO WINOS WINY WONK WONKS
