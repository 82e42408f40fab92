waypoints 1 utcwwehewt 70
waypoints 2 cwhweuettw 73
waypoints 3 uchwewueee 67
waypoints 4 eetwcwuhch 72
waypoints 5 euwewhcteh 64
waypoints 6 wewhtuceec 70
waypoints 7 ueewhtwche 66
waypoints 8 wuweetchew 64
waypoints 9 cewwetuhwt 68
waypoints 10 ehewutcwwu 76
waypoints 11 wchuteewue 75
waypoints 12 ewecuthwtu 86
waypoints 13 wwehctuetc 79
waypoints 14 uceewhwttw 72
waypoints 15 uhwewcette 70
waypoints 16 ewchetuwch 68
waypoints 17 uceewhwttu 88
waypoints 18 uwtecwceeh 69
waypoints 19 wtewecuhhe 64
waypoints 20 uecthwewct 77
waypoints 50000172 euhtwcewhe 62
waypoints 100000163 twecuewhwh 66
waypoints 150000154 etewchuwch 73
waypoints 200000145 tweucehwut 87
waypoints 250000136 wheewctuuw 75
waypoints 300000127 ewhewctuwc 69
waypoints 350000118 cuetwewhcw 66
waypoints 400000109 ewewutchut 85
waypoints 450000100 ecuwewhthc 72
waypoints 500000091 wcuweethet 71
waypoints 550000082 whtwetuewe 65
waypoints 600000073 euwetwhccu 87
waypoints 650000064 wchetwueec 71
waypoints 700000055 uewwtehchu 81
waypoints 750000046 ewwtucheet 72
waypoints 800000037 cewetwutww 67
waypoints 850000028 ehcuwetwch 72
waypoints 900000019 ewecuwthcu 85
waypoints 950000010 eecutwhwwe 59
waypoints 1000000001 uwtehwtehw 69
snowflake 1 utcwwehewte 65
snowflake 2 cwhweuettww 64
snowflake 3 uchwewteeec 56
snowflake 4 eetwcwuhche 66
snowflake 5 euwewcuueue 91
snowflake 6 wewcuuceett 84
snowflake 7 ueewhtwcheu 77
snowflake 8 wuweetchewc 62
snowflake 9 cewwetuhwtw 69
snowflake 10 ehewutcwwuc 78
snowflake 11 wchuteewuew 75
snowflake 12 ewecuthwtue 86
snowflake 13 wweccuuettu 100
snowflake 14 uceewhwttwe 64
snowflake 15 uhwewcetteu 84
snowflake 16 ewchetuwchu 82
snowflake 17 uceewhwttue 82
snowflake 18 uwtecwheehu 62
snowflake 19 wtewecuhheu 75
snowflake 20 uecthwewctu 91
snowflake 50000172 euhtwcewheu 79
snowflake 100000163 twecuewhwhe 60
snowflake 150000154 etewchuwchw 61
snowflake 200000145 tweucehwutc 88
snowflake 250000136 wheewctuuww 71
snowflake 300000127 ewcewcuuwch 73
snowflake 350000118 cuetwewhcwu 82
snowflake 400000109 ewewutchute 87
snowflake 450000100 ecuwewhthcw 71
snowflake 500000091 wcuweethetw 69
snowflake 550000082 whtwecuewee 51
snowflake 600000073 euwetwhccue 85
snowflake 650000064 wchetwueece 60
snowflake 700000055 uewwtehchue 78
snowflake 750000046 ewwtucheetu 84
snowflake 800000037 cewecwutwwt 71
snowflake 850000028 ehcuwetwchw 69
snowflake 900000019 ewecuwthcuh 79
snowflake 950000010 eecutwhwwet 66
snowflake 1000000001 uwcehwtehwe 53
lakefront 1 utcwwehewtee 59
lakefront 2 cwhweuettwwc 69
lakefront 3 uchwewteeecw 52
lakefront 4 eetwcwuhchee 55
lakefront 5 euwewhctehet 69
lakefront 6 wewhtuceecht 70
lakefront 7 ueewhtwcheuw 72
lakefront 8 wuweetchewcu 78
lakefront 9 cewwetuhwtwe 65
lakefront 10 ehewutcwwuch 79
lakefront 11 wchuteewuewt 73
lakefront 12 ewecuthwtueh 84
lakefront 13 wwehctuetcue 82
lakefront 14 uceewhwttwee 58
lakefront 15 uhwewcetteue 80
lakefront 16 ewchetuwchuw 71
lakefront 17 uceewhwttuee 76
lakefront 18 uwtecwheehuw 73
lakefront 19 wtewecuhheut 74
lakefront 20 uecthwewctuw 82
lakefront 50000172 euhtwcewheue 72
lakefront 100000163 twecuewhwhet 59
lakefront 150000154 etewchuwchwu 80
lakefront 200000145 tweucehwutce 84
lakefront 250000136 wheewctuuwwt 80
lakefront 300000127 ewhewctuwchu 77
lakefront 350000118 cuetwewhcwuw 72
lakefront 400000109 ewewutchutew 79
lakefront 450000100 ecuwewhthcwe 65
lakefront 500000091 wcuweethetwu 78
lakefront 550000082 whtwecueweew 52
lakefront 600000073 euwetwhccuee 80
lakefront 650000064 wchetwueeceu 76
lakefront 700000055 uewwtehchuet 85
lakefront 750000046 ewwtucheetue 78
lakefront 800000037 ceweuwuuwwuh 92
lakefront 850000028 ehcuwetwchwu 76
lakefront 900000019 ewecuwthcuhe 79
lakefront 950000010 eecutwhwwetu 77
lakefront 1000000001 uwcehwtehwet 66
nightjars 1 uttwweuewu 87
nightjars 2 uwuweutuuw 104
nightjars 3 uuutewueee 85
nightjars 4 eeuwtwuuuc 98
nightjars 5 euwetuuueu 108
nightjars 6 wewtuuteeu 84
nightjars 7 ueewtuwuue 90
nightjars 8 wuwteuuuew 93
nightjars 9 tewwetutwu 84
nightjars 10 etewuttwwu 84
nightjars 11 wutuueewue 89
nightjars 12 ewetutcwuu 89
nightjars 13 wwectuuett 88
nightjars 14 uuetwuwuuw 106
nightjars 15 uutewueuue 106
nightjars 16 ewuteuuwuu 108
nightjars 17 uueewtwtuu 101
nightjars 18 uwueuwuteu 105
nightjars 19 wueweuuuut 106
nightjars 20 uecttwewuu 91
nightjars 50000172 eutuwuewue 89
nightjars 100000163 uweuuewutu 107
nightjars 150000154 euewttuwuc 94
nightjars 200000145 tweutetwuu 97
nightjars 250000136 wteewtuuuw 84
nightjars 300000127 ewtewtuuwt 77
nightjars 350000118 tuetwewttw 74
nightjars 400000109 ewewuutcuu 97
nightjars 450000100 euuwewtuuu 107
nightjars 500000091 wuuwetuueu 108
nightjars 550000082 wuuweuuute 104
nightjars 600000073 euweuwtuuu 107
nightjars 650000064 wuteuwueeu 89
nightjars 700000055 uewwuetutu 102
nightjars 750000046 ewwtuuteeu 84
nightjars 800000037 ueteuwuuww 92
nightjars 850000028 ectuweuwtt 85
nightjars 900000019 eweuuwuttu 102
nightjars 950000010 etuuuwuwwe 87
nightjars 1000000001 uwteuwuetw 88
wayfinder 1 utcwwecewteecw 42
wayfinder 2 cwhweuettwwcee 40
wayfinder 3 uucwewteeetwcw 53
wayfinder 4 eetwtwuhtheeuw 60
wayfinder 5 euwewhctehetuc 60
wayfinder 6 wewhtuceechuwe 45
wayfinder 7 ueewhtwuheuwet 62
wayfinder 8 wuweettcewtuue 82
wayfinder 9 cewwetuhwtwecc 39
wayfinder 10 ehewutcwwuchwe 42
wayfinder 11 wchuteewuewtec 56
wayfinder 12 ewecuthwtuehww 53
wayfinder 13 wwehctuetcueeh 64
wayfinder 14 uteewhwuuweewh 55
wayfinder 15 uhwewcetteuewc 63
wayfinder 16 ewchetuwchuwwe 60
wayfinder 17 uceewhwttueewc 43
wayfinder 18 uwtecwheehuwct 58
wayfinder 19 wtewecuhheutww 42
wayfinder 20 uecthwewctuwew 51
wayfinder 50000172 euhtwcewceuecw 56
wayfinder 100000163 twecuewhwhetcu 59
wayfinder 150000154 etewccuwchwuwe 59
wayfinder 200000145 tweucehwutcehw 60
wayfinder 250000136 wheewctuuwwthe 57
wayfinder 300000127 ewhewctuwchute 62
wayfinder 350000118 cuetwewccwuwue 72
wayfinder 400000109 ewewutchutewwh 57
wayfinder 450000100 etuwewhtccwewu 56
wayfinder 500000091 wcuweetcetwueh 59
wayfinder 550000082 wctwetueweewct 45
wayfinder 600000073 euwetwhccueeht 68
wayfinder 650000064 wchetwueeceutw 67
wayfinder 700000055 uewwtehchuetwc 62
wayfinder 750000046 ewwtucheetueww 58
wayfinder 800000037 cewecwuuwwuhcu 71
wayfinder 850000028 ehcuwetwchwuwe 54
wayfinder 900000019 ewecuwthcuhewt 62
wayfinder 950000010 eecutwcwwetuec 66
wayfinder 1000000001 uwcecwtecweuuw 64
dragonfly 1 uuuwwecewueeuwuc 59
dragonfly 2 uwtweueuuwwueeuh 63
dragonfly 3 uuhwewueeeuwcwuu 50
dragonfly 4 eeuwcwutuheeuwwt 51
dragonfly 5 euwewhuueceuutww 54
dragonfly 6 wewttuceetcuweuw 49
dragonfly 7 ueewuuwtceuweutw 65
dragonfly 8 wuweetttewtutehw 37
dragonfly 9 tewwetucwtwettue 46
dragonfly 10 ecewuucwwutuweeu 50
dragonfly 11 wututeewuewtecwc 42
dragonfly 12 eweuutcwuuecwwec 46
dragonfly 13 wwecttuetuueehww 39
dragonfly 14 uueewcwuuweewtcu 59
dragonfly 15 utwewteuueuewcwh 49
dragonfly 16 ewuheuuwctuwweeu 43
dragonfly 17 uueewcwtuueewcwt 60
dragonfly 18 uwueuwheecuwttwe 56
dragonfly 19 wuewetucheutwwce 36
dragonfly 20 uectcwewuuuwewet 56
dragonfly 50000172 eucuwuewceuecwuw 48
dragonfly 100000163 twetuewtwhetuuwe 46
dragonfly 150000154 euewchuwtuwuweet 41
dragonfly 200000145 tweutetwutcetwew 49
dragonfly 250000136 wheewtuuuwwuuece 58
dragonfly 300000127 ewhewuuuwucuueew 57
dragonfly 350000118 tuetwewtcwuwteec 45
dragonfly 400000109 ewewuutcuuewwcce 54
dragonfly 450000100 etuwewtucuwewueu 66
dragonfly 500000091 wtuweeuceuwuetcw 52
dragonfly 550000082 wuuweuueweewtuuh 57
dragonfly 600000073 euweuwccuueehuww 47
dragonfly 650000064 wcteuwueeceuuwwc 56
dragonfly 700000055 uewwtecucueuwtew 57
dragonfly 750000046 ewwtuuceeuuewwuc 61
dragonfly 800000037 ceweuwuuwwthuuee 46
dragonfly 850000028 ehcuweuwutwuweeu 50
dragonfly 900000019 ewecuwuccuuewtew 41
dragonfly 950000010 eeuuuwcwwetueuhw 50
dragonfly 1000000001 uwcetwtecweuuwue 49
waypoints 1000000002 tewewuchhe 62
waypoints 1000000003 wthueetwww 67
waypoints 1000000004 cewwthuetw 71
waypoints 1000000005 wuetewchhw 66
waypoints 1000000006 tweuwchewc 68
waypoints 1000000007 whetewcuue 75
waypoints 1000000008 wtceweuhut 87
waypoints 1000000009 eetwcuwhte 72
waypoints 1000000010 utwhwecehc 69
waypoints 1000000011 whuwetcece 68
waypoints 1100000010 ceeuhwtwet 72
waypoints 1200000009 uecthwweew 60
waypoints 1300000008 wetuchweee 59
waypoints 1400000007 weuthwcewc 70
waypoints 1500000006 etwehwcuue 76
waypoints 1600000005 wcehewtuwc 69
waypoints 1700000004 uwehtwcehc 71
waypoints 1800000003 eeucwtwhtw 72
waypoints 1900000002 weceutwhcu 84
waypoints 2000000001 wwhuetcect 79
snowflake 1000000002 tewewuchhec 61
snowflake 1000000003 wuhueetwwwh 61
snowflake 1000000004 cewwthuetww 69
snowflake 1000000005 wuetewchhwc 69
snowflake 1000000006 tweuwchewct 75
snowflake 1000000007 whetewcuuee 67
snowflake 1000000008 wtceweuhuth 89
snowflake 1000000009 eetwcuwhtee 68
snowflake 1000000010 chweweutewu 73
snowflake 1000000011 whuwetceceh 57
snowflake 1100000010 ceeuhwtwete 69
snowflake 1200000009 uecuhwweeww 57
snowflake 1300000008 wetuchweeet 60
snowflake 1400000007 weuthwcewcu 80
snowflake 1500000006 euwehwtuuet 99
snowflake 1600000005 wcehewuuwce 68
snowflake 1700000004 uwehtwcehcw 64
snowflake 1800000003 eeucwtwhtww 67
snowflake 1900000002 weceutwhcuw 81
snowflake 2000000001 wwhuetcectu 94
lakefront 1000000002 tewewuchhecu 84
lakefront 1000000003 wchueetwwwht 56
lakefront 1000000004 cewwthuetwwu 81
lakefront 1000000005 wuetewchhwcu 75
lakefront 1000000006 tweuwchewctu 89
lakefront 1000000007 whetewcuueew 68
lakefront 1000000008 wtceweuhuthe 86
lakefront 1000000009 eetwcuwhteeu 82
lakefront 1000000010 ctewuhwetwec 67
lakefront 1000000011 whuwetceceht 71
lakefront 1100000010 ceeuhwtweteh 60
lakefront 1200000009 uecthwweewwe 49
lakefront 1300000008 wetuchweeecw 48
lakefront 1400000007 weuthwcewcuh 73
lakefront 1500000006 etwehwcuuehw 72
lakefront 1600000005 wcehewtuwcet 70
lakefront 1700000004 uwehtwcehcwt 66
lakefront 1800000003 eeucwtwhtwwc 71
lakefront 1900000002 weceutwhcuww 77
lakefront 2000000001 wwhuetcectuw 85
nightjars 1000000002 uuweuuuhut 120
nightjars 1000000003 wuhuueuuut 120
nightjars 1000000004 uuwuuhueut 120
nightjars 1000000005 uueutwuuhu 122
nightjars 1000000006 uwtuuuhewu 109
nightjars 1000000007 uhtuewuuuu 120
nightjars 1000000008 wuutweuhuu 109
nightjars 1000000009 uuuwuuthue 116
nightjars 1000000010 uuwuutuehu 119
nightjars 1000000011 uhuwtuueue 105
nightjars 1100000010 uueuhtuwuu 122
nightjars 1200000009 uuuuhuteuw 117
nightjars 1300000008 wuuuuhutue 118
nightjars 1400000007 uuuuhwuetu 114
nightjars 1500000006 uutehwuuuu 122
nightjars 1600000005 uuehuwuutu 120
nightjars 1700000004 uuthuwueuu 120
nightjars 1800000003 etuuuuwhuw 106
nightjars 1900000002 wtueuuuhuu 119
nightjars 2000000001 wwhueuutuu 108
wayfinder 1000000002 tewewuchhecutw 55
wayfinder 1000000003 wtcueetwwwhuee 52
wayfinder 1000000004 cewwthuetwwuce 61
wayfinder 1000000005 wuetewchcwcuee 49
wayfinder 1000000006 tweuwchewctuwh 54
wayfinder 1000000007 whetewcuueewtc 65
wayfinder 1000000008 wtceweucutheew 65
wayfinder 1000000009 eeuwcuwhteeuww 60
wayfinder 1000000010 wteceuwcwweuth 58
wayfinder 1000000011 whuwetcecehtwu 72
wayfinder 1100000010 ceeuhwtwetecuw 41
wayfinder 1200000009 uetthwweewweut 56
wayfinder 1300000008 weuuucweeetwhu 67
wayfinder 1400000007 weuuhwcewcuhte 59
wayfinder 1500000006 etwehwcuuehwew 49
wayfinder 1600000005 wcehewtuwcetue 63
wayfinder 1700000004 uwehtwcectwtew 49
wayfinder 1800000003 eeucwtwhtwwcue 62
wayfinder 1900000002 weceutwhcuwwet 68
wayfinder 2000000001 wwhuetcectuwwe 66
dragonfly 1000000002 uewewuthcetutwew 41
dragonfly 1000000003 wuuueeuwwwhueeuu 63
dragonfly 1000000004 cewwuhueuwwuuece 53
dragonfly 1000000005 wueuewtthwtueeuw 52
dragonfly 1000000006 uweuwthewttuwtee 48
dragonfly 1000000007 wheuewuuueewuuwh 47
dragonfly 1000000008 wuteweuhuuceewwt 53
dragonfly 1000000009 eeuwuuwcteeuwwht 48
dragonfly 1000000010 eutuwhewtuewuhwe 42
dragonfly 1000000011 wtuweucetehuwuew 45
dragonfly 1100000010 ueeutwuwetehuwtw 50
dragonfly 1200000009 ueuuhwwtewweuuuu 72
dragonfly 1300000008 weuuuhweeeuwtuuw 63
dragonfly 1400000007 weuucwtewuuhuewe 46
dragonfly 1500000006 euwehwcuueuwewuu 50
dragonfly 1600000005 wteuewuuwceuuehw 54
dragonfly 1700000004 uwehuwuectwueweu 52
dragonfly 1800000003 eeutwuwtuwwcueeh 50
dragonfly 1900000002 weueutwtuuwweteh 58
dragonfly 2000000001 wwhueutetuuwwece 47
