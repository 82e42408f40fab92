{"course":"waypoints","trips":{
  "waypoints":{"seed":1000000001,"was_helped":false,"best":3,"days":[
    {"west":"PAWNS","east":"PITY"},{"west":"AS","east":"ATOP"},{"west":"IN","east":"IOTA"},
    {"west":"OATS","east":"ON"},{"west":"SPINY","east":"STOW"},{"west":"YIP","east":"YAWNS"},
    {"west":"NAP","east":"NOISY"},{"west":"TWINS","east":"TYPO"},{"west":"STONY","east":"SWAP"},
    {"west":"WON","east":"WAITS"}]},
  "snowflake":{"seed":876543212,"was_helped":false,"best":3,"days":[
    {"west":"NO","east":"NEWS"},{"west":"WAKEN","east":"WOLF"},{"west":"SLOW","east":"SNEAK"},
    {"west":"OAFS","east":"OWL"},{"west":"ELF","east":"EONS"},{"west":"ANKLE","east":"AS"},
    {"west":"LOAF","east":"LENS"},{"west":"KALE","east":"KNOWS"},{"west":"FAKES","east":"FLOWN"},
    {"west":"SLOW","east":"SNEAK"},{"west":"WAKES","east":"WOLF"}]},
  "lakefront":{"seed":753086423,"was_helped":false,"best":3,"days":[
    {"west":"ELF","east":"EARN"},{"west":"RAFT","east":"ROLE"},{"west":"TALK","east":"TENOR"},
    {"west":"ALOFT","east":"ARK"},{"west":"NEAR","east":"NOT"},{"west":"KALE","east":"KNOT"},
    {"west":"OFTEN","east":"ORAL"},{"west":"LEARN","east":"LOFT"},{"west":"FLAKE","east":"FRONT"},
    {"west":"TALK","east":"TENOR"},{"west":"ROLE","east":"RAFT"},{"west":"NEAR","east":"NO"}]},
  "nightjars":{"seed":629629634,"was_helped":false,"best":3,"days":[
    {"west":"GIRT","east":"GNASH"},{"west":"ITS","east":"IN"},{"west":"JARS","east":"JIG"},
    {"west":"TAR","east":"THING"},{"west":"NAGS","east":"NIT"},{"west":"SHIRT","east":"SNAG"},
    {"west":"HANGS","east":"HI"},{"west":"RAN","east":"RIGHT"},{"west":"AT","east":"AIRS"},
    {"west":"SHIRT","east":"SNAG"}]},
  "wayfinder":{"seed":506172845,"was_helped":false,"best":3,"days":[
    {"west":"DEFY","east":"DRAIN"},{"west":"IN","east":"IDEA"},{"west":"YARD","east":"YEW"},
    {"west":"END","east":"ERA"},{"west":"AIRY","east":"ANEW"},{"west":"NERD","east":"NAY"},
    {"west":"WAFER","east":"WINDY"},{"west":"FRIED","east":"FAWN"},{"west":"RIFE","east":"RAN"},
    {"west":"DENY","east":"DWARF"},{"west":"RAW","east":"REIN"},{"west":"NERD","east":"NAY"},
    {"west":"END","east":"ERA"},{"west":"DEWY","east":"DRAIN"}]},
  "dragonfly":{"seed":382716056,"was_helped":false,"best":3,"days":[
    {"west":"ADO","east":"ANGRY"},{"west":"GOLF","east":"GRAND"},{"west":"NOD","east":"NAG"},
    {"west":"DON","east":"DRAG"},{"west":"ROD","east":"RANG"},{"west":"ORAL","east":"ON"},
    {"west":"YARD","east":"YON"},{"west":"LADY","east":"LONG"},{"west":"FLAG","east":"FROND"},
    {"west":"GOLF","east":"GRAND"},{"west":"ANGRY","east":"ADO"},{"west":"DO","east":"DRAG"},
    {"west":"GRAND","east":"GOLF"},{"west":"ROD","east":"RANG"},{"west":"DON","east":"DRAG"},
    {"west":"NAY","east":"NOR"}]}
}}
