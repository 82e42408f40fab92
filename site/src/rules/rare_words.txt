AD AEON AEONS AERO AERY AFORE AFT AGIN AGIST AH AIDER AIT AITS ALOW ALT ALTO ANI ANIGH ANOLE ANOLES
ANTE ANTI ANTIS ANTRE ANTSY ARGON ARIGHT ASHING ASP ASTIR ATONER ATOPY AW AWLS AWN AWNED AWNS AY AYE
DAL DANG DAW DEARY DEF DEIFY DENARY DINAR DONA DONG DONGA DORY DRAY DREY DYNE
EDIFY EFT EL ELAN ELANS ELS EN ENOW ENROL ER ERN ETA EW
FA FADER FADO FAIN FAKER FANE FANES FARO FAS FAWNER FAY FEN FENS FERNY FETOR FEY FID FIE FLAGON
FLANS FLAY FLOES FOETAL FOLATE FORA
GAD GAITS GAOL GAR GARS GARTH GARTHS GAT GHAT GHATS GINS GIRTHS GIT GITS GRAD GRAN GRANS GRATIN
GRATIS GRIST GYRO
HA HARING HART HARTS HAST HIST
ID INS INSTAR IOTAS IRED
JAGS JIN JINS
KALES KAON KAONS KART KEA KEAS KENO KENS KERN KOA KOAN KOANS KOAS KRAFT KRONA KRONE
LA LAKER LANK LANKER LARDY LARGO LASE LEA LEAFS LEANT LEARNT LEAS LEK LEKS LO LOAFS LOANER LOFTER
LOGY LORDY LORN
NADIR NAE NAH NARD NARK NARY NAW NAYS NOEL NOELS NOES NOG NOWT NTH
OAKEN OAST OATER OK OLE OP OPS ORATE ORT OW OY
PA PANTO PANTOS PAS PATSY PI PINOT PINOTS PINTO PINTOS PION PITA PITAS PITON PITONS POI PONS POW PSI
RAD RADON RAH RAJ RALE RAND RANDY RANGY RANI RANIS RANKLE RATEL RAYED RE REF REFIND REFT RENAL REND
RIA RIAS ROAN ROTA RYA
SAL SARIN SATING SEN SH SITAR SKA SLAKE SLAW SLOE SNIT SNOT SOL SOLAN SONE SOP SOT SOYA SPAY STOA
SWAIN SWALE SWANK SWOP SWOT
TA TAEL TAHR TAHRS TAJ TAKER TANGS TANSY TAO TARE TARING TARN TARNS TARO TARS TARSI TAW TAWS THINS
TI TIG TING TINGS TIS TOKE TOLE TONAL TONY TOR TRANS TRIG TRIGS TSAR TWAIN TWAS
WADI WAIN WAINS WALE WALES WASPY WATS WEAL WEALS WEANS WEIR WEN WEND WENS WINDER WINEY WIST WOLFS
WONT WOT WYE WYND
YA YANG YARE YARNED YAWED YAWNER YAWP YAWPS YAWS YE YEA YEAN YER YIPS YO YOND YOW
