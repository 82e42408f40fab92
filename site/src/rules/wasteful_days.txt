TIPSY TON
WAY WISP
SPIN STY
NOW NIPS
PAWS PIN
NIT NAY
YAW YIN
IT IONS
