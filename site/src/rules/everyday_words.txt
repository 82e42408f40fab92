ADO ADORN AFIRE AFTER AGO AGONY AID AIDE AIR AIRED AIRS AIRY ALE ALERT ALES ALOE ALOES ALOFT ALONE
ALONG ALSO ALTER AN AND ANEW ANGRY ANGST ANKLE ANKLES ANT ANTLER ANTS ANY APT ARE ARID ARK ART ARTS
AS ASH ASK ASKEW AT ATE ATONE ATOP AWE AWED AWES AWL AWOKE AWOKEN AWRY
DAIRY DARE DARN DAWN DAY DEAF DEAN DEAR DEFY DEN DENY DEW DEWY DIARY DIE DIN DINE DINER DIRE DO DOG
DON DRAG DRAGON DRAIN DRAW DRAWN DREW DRY DWARF DYE DYER
EAR EARL EARN EAT ELF ELK ELKS END EON EONS ERA
FAD FADE FAIR FAIRY FAKE FAKES FALSE FALTER FAN FANG FANS FAR FARE FARED FAT FATE FAWN FAWNED FAWNS
FEAR FEAT FED FELON FELONS FELT FEND FERAL FERN FETAL FEW FIEND FIERY FIN FIND FINDER FINE FINED
FINER FINERY FIR FIRE FIRED FLAG FLAK FLAKE FLAKES FLAN FLANK FLANKS FLARE FLASK FLAT FLAW FLAWS
FLEA FLEAS FLEW FLOAT FLOE FLOG FLORA FLORET FLOW FLOWN FLOWS FLY FOAL FOALS FOE FOES FOG FOLD FOLK
FOLKS FOND FONT FOR FORAY FORD FORE FORK FORT FORTE FOWL FOWLS FRANK FRAY FRAYED FREAK FRET FRIED
FRIEND FRO FROG FROND FRONT FRY
GAIN GAINS GAIT GAL GARISH GAS GASH GAY GIANT GIANTS GIN GIRT GIRTH GIST GLAD GLAND GLORY GNARL
GNARLY GNASH GNAT GNATS GO GOAD GOAL GOD GODLY GOLD GOLF GORY GRAIN GRAINS GRAND GRANT GRANTS GRAY
GRIN GRINS GRIT GRITS GROAN
HAG HAGS HAIR HAIRS HANG HANGS HAS HAT HATING HATS HI HINT HINTS HIS HIT HITS
IDEA IF IN INFER INTO INWARD ION IONS IOTA IRE IS IT ITS
JAG JAR JARS JIG JIGS
KALE KEN KNELT KNEW KNOT KNOW KNOWS
LAD LADY LAG LAKE LAKES LAND LANE LANES LARD LARK LATE LATER LAW LAWN LAWNS LAWS LAY LEAF LEAK LEAKS
LEAN LEANS LEARN LEFT LENS LENT LET LOAD LOAF LOAFER LOAN LOANS LOFT LOG LONE LONER LONG LORD LORE
LOSE LOT LOW LOWS
NAG NAGS NAP NAPS NASTY NAY NEAR NEAT NERD NERDY NET NEW NEWS NIGH NIGHT NIGHTS NIP NIPS NIT NITS NO
NOD NOISY NOR NOSE NOSY NOT NOTE NOW
OAF OAFS OAK OAKS OAR OAT OATS OF OFT OFTEN OLD ON ONE ONES ONLY OPT OPTS OR ORAL ORE ORGAN ORNATE
OWE OWES OWL OWLS OWN OWNS
PAIN PAINS PAINT PAINTS PAN PANS PANSY PANT PANTS PAST PASTY PAT PATIO PATIOS PATS PAW PAWN PAWNS
PAWS PAY PAYS PIANO PIANOS PIN PINS PINT PINTS PISTON PIT PITS PITY POINT POINTS PONY POST POSY POT
POTS
RAFT RAG RAGS RAID RAIN RAINED RAINS RAINY RAKE RAN RANG RANK RANT RANTS RASH RAT RATE RATING RATS
RAW RAY RAYON READ READY REAL RED REIN RENT RENTAL REWIND RID RIDE RIFE RIG RIGHT RIGHTS RIGS RIND
RING RINGS ROAD ROD ROE ROLE ROT ROTE ROYAL RYE
SAFE SAG SAINT SAKE SALE SALON SANE SANG SANK SAP SARI SAT SATIN SAW SAWN SAY SEA SEAL SELF SEW SEWN
SHIN SHIRT SIGH SIGHT SIGN SIN SING SIP SIR SIT SKEW SLEW SLOW SNAG SNAKE SNAP SNEAK SNIP SNOW SNOWY
SO SOAK SOAP SOAPY SOFA SOLE SON SOW SOWN SOY SPA SPAN SPAT SPAWN SPIN SPINY SPIT SPOT SPY STAG
STAIN STAIR STAR STAY STING STIR STONY STOP STOW STRAIN STRING STY SWAN SWAP SWAT SWAY
TAG TAGS TAKE TAKEN TALE TALK TALON TAN TANG TANK TANKER TANS TAP TAPS TAR TAWNY TEA TEAK TEAL TEAR
TEN TENOR TERN THAN THIN THING THINGS THIS TIN TINS TINY TIP TIPS TIPSY TO TOE TOKEN TON TONE TONER
TONS TOP TOPS TORE TORN TOW TOWN TOWNS TOWS TOY TOYS TRAIN TRAINS TRASH TREK TWIN TWINS TWO TWOS
TYPO TYPOS
WAD WADE WADER WAFER WAIST WAIT WAITS WAKE WAKEN WAKENS WAKES WALK WALKS WAN WAND WANDER WANE WANED
WANES WANT WANTS WAR WARD WARDEN WARE WARN WARNED WARY WAS WASP WAY WAYS WE WEAK WEAN WEAR WEARY WED
WEIRD WIDE WIDEN WIDER WIFE WIN WIND WINDY WINE WINED WINERY WINS WIRE WIRED WIRY WISP WISPY WIT
WITS WOE WOES WOK WOKE WOKEN WOKS WOLF WON WREN WRY
YAP YAPS YARD YARN YAW YAWN YAWNED YAWNS YEAR YEARN YEN YEW YIN YIP YOGA YON
