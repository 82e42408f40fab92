AD AEON AEONS AERO AERY AFORE AFRO AFT AGIN AGIST AH AIDER AIT AITS ALOW ALT ALTO ANI ANIGH ANKLET
ANOLE ANOLES ANTE ANTI ANTIS ANTRE ANTSY ARGON ARIGHT ASHING ASP ASTIR ATONER ATOPY AW AWLS AWN
AWNED AWNS AY AYE
DAL DANG DANGLY DAW DEARY DEF DEFRAY DEIFY DENARY DINAR DONA DONG DONGA DORY DRAY DREY DYNE
EDIFY EFT EL ELAN ELANS ELS EN ENOW ENROL ER ERN ETA EW
FA FADER FADO FAERY FAIN FAIRED FAKER FANE FANES FARO FAS FAWNER FAY FEN FENS FERNY FETA FETOR FEY
FID FIE FLAGON FLAKER FLANS FLAY FLOES FOETAL FOGY FOLATE FONDLY FORA FRAT
GAD GAITS GAOL GAR GARS GARTH GARTHS GAT GHAT GHATS GINS GIRTHS GIT GITS GONAD GRAD GRAN GRANS
GRATIN GRATIS GRIST GYRO
HA HARING HART HARTS HAST HIST
ID INS INSTAR IOTAS IRED
JAGS JIN JINS
KALES KAON KAONS KART KEA KEAS KENO KENS KERN KOA KOAN KOANS KOAS KRAFT KRONA KRONE
LA LAKER LANK LANKER LARDY LARGO LASE LATKE LEA LEAFS LEANT LEARNT LEAS LEK LEKS LO LOAFS LOANER
LOFTER LOGY LORDY LORN
NADIR NAE NAH NARD NARK NARY NAW NAYS NOEL NOELS NOES NOG NOWT NTH
OAKEN OAST OATEN OATER OK OKRA OLE OP OPS ORATE ORT OW OY
PA PANTO PANTOS PANTY PAS PATSY PI PINOT PINOTS PINTO PINTOS PINY PION PIONS PITA PITAS PITON PITONS
POI POINTY PONS POSIT POW PSI
RAD RADON RAH RAJ RALE RAND RANDY RANGY RANI RANIS RANKLE RATEL RAYED RE REF REFIND REFT REIFY RENAL
REND RIA RIAS ROAN ROTA RYA
SAL SANITY SARIN SATING SATINY SEN SH SHAG SITAR SKA SLAKE SLAW SLOE SNIT SNOT SOL SOLAN SONE SOP SOT
SOYA SPAY STOA SWAIN SWALE SWANK SWOP SWOT
TA TAEL TAHR TAHRS TAJ TAKER TALKER TANGS TANSY TAO TARE TARING TARN TARNS TARO TARS TARSI TAW TAWS
THINS TI TIG TING TINGS TIS TOKE TOLE TONAL TONY TOR TOWNY TRANS TRIG TRIGS TSAR TWAIN TWAS
WADI WAIF WAIN WAINS WALE WALES WASPY WATS WEAL WEALS WEANS WEIR WEN WEND WENS WINDER WINEY WINO
WINOS WINY WIST WOLFS WONK WONKS WONT WOT WYE WYND
YA YANG YARE YARNED YAWED YAWNER YAWP YAWPS YAWS YE YEA YEAN YER YIPS YO YOND YOW
