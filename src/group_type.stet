// The 230 types of space group, in the order of the International Tables.

// `symbol` is the short Hermann-Mauguin symbol of the standard setting, and `generators` are those
// of one group in that setting.
pub table GroupType | number: Int | symbol: Str  | generators: Str {
  p1                | 1           | "P1"         | "x,y,z"
  p_1               | 2           | "P-1"        | "-x,-y,-z"
  p2                | 3           | "P2"         | "-x,y,-z"
  p21               | 4           | "P2_1"       | "-x,y+1/2,-z"
  c2                | 5           | "C2"         | "-x,y,-z; x+1/2,y+1/2,z"
  pm                | 6           | "Pm"         | "x,-y,z"
  pc                | 7           | "Pc"         | "x,-y,z+1/2"
  cm                | 8           | "Cm"         | "x,-y,z; x+1/2,y+1/2,z"
  cc                | 9           | "Cc"         | "x,-y,z+1/2; x+1/2,y+1/2,z"
  p2_m              | 10          | "P2/m"       | "-x,y,-z; -x,-y,-z"
  p21_m             | 11          | "P2_1/m"     | "-x,y+1/2,-z; -x,-y,-z"
  c2_m              | 12          | "C2/m"       | "-x,y,-z; -x,-y,-z; x+1/2,y+1/2,z"
  p2_c              | 13          | "P2/c"       | "-x,y,-z+1/2; -x,-y,-z"
  p21_c             | 14          | "P2_1/c"     | "-x,y+1/2,-z+1/2; -x,-y,-z"
  c2_c              | 15          | "C2/c"       | "-x,y,-z+1/2; -x,-y,-z; x+1/2,y+1/2,z"
  p222              | 16          | "P222"       | "-x,-y,z; x,-y,-z"
  p2221             | 17          | "P222_1"     | "-x,-y,z+1/2; x,-y,-z"
  p21212            | 18          | "P2_12_12"   | "-x,-y,z; x+1/2,-y+1/2,-z"
  p212121           | 19          | "P2_12_12_1" | "-x+1/2,-y,z+1/2; x+1/2,-y+1/2,-z"
  c2221             | 20          | "C222_1"     | "-x,-y,z+1/2; x,-y,-z; x+1/2,y+1/2,z"
  c222              | 21          | "C222"       | "-x,-y,z; x,-y,-z; x+1/2,y+1/2,z"
  f222              | 22          | "F222"       | "-x,-y,z; x,-y,-z; x,y+1/2,z+1/2; x+1/2,y,z+1/2"
  i222              | 23          | "I222"       | "-x,-y,z; x,-y,-z; x+1/2,y+1/2,z+1/2"
  i212121           | 24          | "I2_12_12_1" | "-x,-y+1/2,z; x,-y,-z+1/2; x+1/2,y+1/2,z+1/2"
  pmm2              | 25          | "Pmm2"       | "-x,-y,z; -x,y,z"
  pmc21             | 26          | "Pmc2_1"     | "-x,-y,z+1/2; -x,y,z"
  pcc2              | 27          | "Pcc2"       | "-x,-y,z; -x,y,z+1/2"
  pma2              | 28          | "Pma2"       | "-x,-y,z; -x+1/2,y,z"
  pca21             | 29          | "Pca2_1"     | "-x,-y,z+1/2; -x+1/2,y,z+1/2"
  pnc2              | 30          | "Pnc2"       | "-x,-y,z; -x,y+1/2,z+1/2"
  pmn21             | 31          | "Pmn2_1"     | "-x+1/2,-y,z+1/2; -x,y,z"
  pba2              | 32          | "Pba2"       | "-x,-y,z; -x+1/2,y+1/2,z"
  pna21             | 33          | "Pna2_1"     | "-x,-y,z+1/2; -x+1/2,y+1/2,z+1/2"
  pnn2              | 34          | "Pnn2"       | "-x,-y,z; -x+1/2,y+1/2,z+1/2"
  cmm2              | 35          | "Cmm2"       | "-x,-y,z; -x,y,z; x+1/2,y+1/2,z"
  cmc21             | 36          | "Cmc2_1"     | "-x,-y,z+1/2; -x,y,z; x+1/2,y+1/2,z"
  ccc2              | 37          | "Ccc2"       | "-x,-y,z; -x,y,z+1/2; x+1/2,y+1/2,z"
  amm2              | 38          | "Amm2"       | "-x,-y,z; -x,y,z; x,y+1/2,z+1/2"
  aem2              | 39          | "Aem2"       | "-x,-y,z; -x,y+1/2,z; x,y+1/2,z+1/2"
  ama2              | 40          | "Ama2"       | "-x,-y,z; -x+1/2,y,z; x,y+1/2,z+1/2"
  aea2              | 41          | "Aea2"       | "-x,-y,z; -x+1/2,y+1/2,z; x,y+1/2,z+1/2"
  fmm2              | 42          | "Fmm2"       | "-x,-y,z; -x,y,z; x,y+1/2,z+1/2; x+1/2,y,z+1/2"
  fdd2              | 43          | "Fdd2"       | "-x,-y,z; -x+1/4,y+1/4,z+1/4; x,y+1/2,z+1/2; x+1/2,y,z+1/2"
  imm2              | 44          | "Imm2"       | "-x,-y,z; -x,y,z; x+1/2,y+1/2,z+1/2"
  iba2              | 45          | "Iba2"       | "-x,-y,z; -x,y,z+1/2; x+1/2,y+1/2,z+1/2"
  ima2              | 46          | "Ima2"       | "-x,-y,z; -x+1/2,y,z; x+1/2,y+1/2,z+1/2"
  pmmm              | 47          | "Pmmm"       | "-x,-y,z; x,-y,-z; -x,-y,-z"
  pnnn              | 48          | "Pnnn"       | "-x+1/2,-y+1/2,z; x,-y+1/2,-z+1/2; -x,-y,-z"
  pccm              | 49          | "Pccm"       | "-x,-y,z; x,-y,-z+1/2; -x,-y,-z"
  pban              | 50          | "Pban"       | "-x+1/2,-y+1/2,z; x,-y+1/2,-z; -x,-y,-z"
  pmma              | 51          | "Pmma"       | "-x+1/2,-y,z; x+1/2,-y,-z; -x,-y,-z"
  pnna              | 52          | "Pnna"       | "-x+1/2,-y,z; x,-y+1/2,-z+1/2; -x,-y,-z"
  pmna              | 53          | "Pmna"       | "-x+1/2,-y,z+1/2; x,-y,-z; -x,-y,-z"
  pcca              | 54          | "Pcca"       | "-x+1/2,-y,z; x+1/2,-y,-z+1/2; -x,-y,-z"
  pbam              | 55          | "Pbam"       | "-x,-y,z; x+1/2,-y+1/2,-z; -x,-y,-z"
  pccn              | 56          | "Pccn"       | "-x+1/2,-y+1/2,z; x+1/2,-y,-z+1/2; -x,-y,-z"
  pbcm              | 57          | "Pbcm"       | "-x,-y,z+1/2; x,-y+1/2,-z; -x,-y,-z"
  pnnm              | 58          | "Pnnm"       | "-x,-y,z; x+1/2,-y+1/2,-z+1/2; -x,-y,-z"
  pmmn              | 59          | "Pmmn"       | "-x+1/2,-y+1/2,z; x+1/2,-y,-z; -x,-y,-z"
  pbcn              | 60          | "Pbcn"       | "-x+1/2,-y+1/2,z+1/2; x+1/2,-y+1/2,-z; -x,-y,-z"
  pbca              | 61          | "Pbca"       | "-x+1/2,-y,z+1/2; x+1/2,-y+1/2,-z; -x,-y,-z"
  pnma              | 62          | "Pnma"       | "-x+1/2,-y,z+1/2; x+1/2,-y+1/2,-z+1/2; -x,-y,-z"
  cmcm              | 63          | "Cmcm"       | "-x,-y,z+1/2; x,-y,-z; -x,-y,-z; x+1/2,y+1/2,z"
  cmce              | 64          | "Cmce"       | "-x,-y+1/2,z+1/2; x,-y,-z; -x,-y,-z; x+1/2,y+1/2,z"
  cmmm              | 65          | "Cmmm"       | "-x,-y,z; x,-y,-z; -x,-y,-z; x+1/2,y+1/2,z"
  cccm              | 66          | "Cccm"       | "-x,-y,z; x,-y,-z+1/2; -x,-y,-z; x+1/2,y+1/2,z"
  cmme              | 67          | "Cmme"       | "-x,-y+1/2,z; x,-y,-z; -x,-y,-z; x+1/2,y+1/2,z"
  ccce              | 68          | "Ccce"       | "-x+1/2,-y,z; x+1/2,-y,-z+1/2; -x,-y,-z; x+1/2,y+1/2,z"
  fmmm              | 69          | "Fmmm"       | "-x,-y,z; x,-y,-z; -x,-y,-z; x,y+1/2,z+1/2; x+1/2,y,z+1/2"
  fddd              | 70          | "Fddd"       | "-x+1/4,-y+1/4,z; x,-y+1/4,-z+1/4; -x,-y,-z; x,y+1/2,z+1/2; x+1/2,y,z+1/2"
  immm              | 71          | "Immm"       | "-x,-y,z; x,-y,-z; -x,-y,-z; x+1/2,y+1/2,z+1/2"
  ibam              | 72          | "Ibam"       | "-x,-y,z; x,-y,-z+1/2; -x,-y,-z; x+1/2,y+1/2,z+1/2"
  ibca              | 73          | "Ibca"       | "-x,-y+1/2,z; x,-y,-z+1/2; -x,-y,-z; x+1/2,y+1/2,z+1/2"
  imma              | 74          | "Imma"       | "-x,-y+1/2,z; x,-y,-z; -x,-y,-z; x+1/2,y+1/2,z+1/2"
  p4                | 75          | "P4"         | "-y,x,z"
  p41               | 76          | "P4_1"       | "-y,x,z+1/4"
  p42               | 77          | "P4_2"       | "-y,x,z+1/2"
  p43               | 78          | "P4_3"       | "-y,x,z+3/4"
  i4                | 79          | "I4"         | "-y,x,z; x+1/2,y+1/2,z+1/2"
  i41               | 80          | "I4_1"       | "-y,x+1/2,z+1/4; x+1/2,y+1/2,z+1/2"
  p_4               | 81          | "P-4"        | "y,-x,-z"
  i_4               | 82          | "I-4"        | "y,-x,-z; x+1/2,y+1/2,z+1/2"
  p4_m              | 83          | "P4/m"       | "-y,x,z; -x,-y,-z"
  p42_m             | 84          | "P4_2/m"     | "-y,x,z+1/2; -x,-y,-z"
  p4_n              | 85          | "P4/n"       | "-y+1/2,x,z; -x,-y,-z"
  p42_n             | 86          | "P4_2/n"     | "-y,x+1/2,z+1/2; -x,-y,-z"
  i4_m              | 87          | "I4/m"       | "-y,x,z; -x,-y,-z; x+1/2,y+1/2,z+1/2"
  i41_a             | 88          | "I4_1/a"     | "-y+3/4,x+1/4,z+1/4; -x,-y,-z; x+1/2,y+1/2,z+1/2"
  p422              | 89          | "P422"       | "-y,x,z; x,-y,-z"
  p4212             | 90          | "P42_12"     | "-y+1/2,x+1/2,z; x+1/2,-y+1/2,-z"
  p4122             | 91          | "P4_122"     | "-y,x,z+1/4; x,-y,-z+1/2"
  p41212            | 92          | "P4_12_12"   | "-y+1/2,x+1/2,z+1/4; x+1/2,-y+1/2,-z+3/4"
  p4222             | 93          | "P4_222"     | "-y,x,z+1/2; x,-y,-z"
  p42212            | 94          | "P4_22_12"   | "-y+1/2,x+1/2,z+1/2; x+1/2,-y+1/2,-z+1/2"
  p4322             | 95          | "P4_322"     | "-y,x,z+3/4; x,-y,-z+1/2"
  p43212            | 96          | "P4_32_12"   | "-y+1/2,x+1/2,z+3/4; x+1/2,-y+1/2,-z+1/4"
  i422              | 97          | "I422"       | "-y,x,z; x,-y,-z; x+1/2,y+1/2,z+1/2"
  i4122             | 98          | "I4_122"     | "-y,x+1/2,z+1/4; x,-y+1/2,-z+1/4; x+1/2,y+1/2,z+1/2"
  p4mm              | 99          | "P4mm"       | "-y,x,z; -x,y,z"
  p4bm              | 100         | "P4bm"       | "-y,x,z; -x+1/2,y+1/2,z"
  p42cm             | 101         | "P4_2cm"     | "-y,x,z+1/2; -x,y,z+1/2"
  p42nm             | 102         | "P4_2nm"     | "-y+1/2,x+1/2,z+1/2; -x+1/2,y+1/2,z+1/2"
  p4cc              | 103         | "P4cc"       | "-y,x,z; -x,y,z+1/2"
  p4nc              | 104         | "P4nc"       | "-y,x,z; -x+1/2,y+1/2,z+1/2"
  p42mc             | 105         | "P4_2mc"     | "-y,x,z+1/2; -x,y,z"
  p42bc             | 106         | "P4_2bc"     | "-y,x,z+1/2; -x+1/2,y+1/2,z"
  i4mm              | 107         | "I4mm"       | "-y,x,z; -x,y,z; x+1/2,y+1/2,z+1/2"
  i4cm              | 108         | "I4cm"       | "-y,x,z; -x,y,z+1/2; x+1/2,y+1/2,z+1/2"
  i41md             | 109         | "I4_1md"     | "-y,x+1/2,z+1/4; -x,y,z; x+1/2,y+1/2,z+1/2"
  i41cd             | 110         | "I4_1cd"     | "-y,x+1/2,z+1/4; -x,y,z+1/2; x+1/2,y+1/2,z+1/2"
  p_42m             | 111         | "P-42m"      | "y,-x,-z; x,-y,-z"
  p_42c             | 112         | "P-42c"      | "y,-x,-z; x,-y,-z+1/2"
  p_421m            | 113         | "P-42_1m"    | "y,-x,-z; x+1/2,-y+1/2,-z"
  p_421c            | 114         | "P-42_1c"    | "y,-x,-z; x+1/2,-y+1/2,-z+1/2"
  p_4m2             | 115         | "P-4m2"      | "y,-x,-z; -x,y,z"
  p_4c2             | 116         | "P-4c2"      | "y,-x,-z; -x,y,z+1/2"
  p_4b2             | 117         | "P-4b2"      | "y,-x,-z; -x+1/2,y+1/2,z"
  p_4n2             | 118         | "P-4n2"      | "y,-x,-z; -x+1/2,y+1/2,z+1/2"
  i_4m2             | 119         | "I-4m2"      | "y,-x,-z; -x,y,z; x+1/2,y+1/2,z+1/2"
  i_4c2             | 120         | "I-4c2"      | "y,-x,-z; -x,y,z+1/2; x+1/2,y+1/2,z+1/2"
  i_42m             | 121         | "I-42m"      | "y,-x,-z; x,-y,-z; x+1/2,y+1/2,z+1/2"
  i_42d             | 122         | "I-42d"      | "y,-x,-z; x,-y+1/2,-z+1/4; x+1/2,y+1/2,z+1/2"
  p4_mmm            | 123         | "P4/mmm"     | "-y,x,z; x,-y,-z; -x,-y,-z"
  p4_mcc            | 124         | "P4/mcc"     | "-y,x,z; x,-y,-z+1/2; -x,-y,-z"
  p4_nbm            | 125         | "P4/nbm"     | "-y+1/2,x,z; x,-y+1/2,-z; -x,-y,-z"
  p4_nnc            | 126         | "P4/nnc"     | "-y+1/2,x,z; x,-y+1/2,-z+1/2; -x,-y,-z"
  p4_mbm            | 127         | "P4/mbm"     | "-y,x,z; x+1/2,-y+1/2,-z; -x,-y,-z"
  p4_mnc            | 128         | "P4/mnc"     | "-y,x,z; x+1/2,-y+1/2,-z+1/2; -x,-y,-z"
  p4_nmm            | 129         | "P4/nmm"     | "-y+1/2,x,z; x+1/2,-y,-z; -x,-y,-z"
  p4_ncc            | 130         | "P4/ncc"     | "-y+1/2,x,z; x+1/2,-y,-z+1/2; -x,-y,-z"
  p42_mmc           | 131         | "P4_2/mmc"   | "-y,x,z+1/2; x,-y,-z; -x,-y,-z"
  p42_mcm           | 132         | "P4_2/mcm"   | "-y,x,z+1/2; x,-y,-z+1/2; -x,-y,-z"
  p42_nbc           | 133         | "P4_2/nbc"   | "-y+1/2,x,z+1/2; x,-y+1/2,-z; -x,-y,-z"
  p42_nnm           | 134         | "P4_2/nnm"   | "-y+1/2,x,z+1/2; x,-y+1/2,-z+1/2; -x,-y,-z"
  p42_mbc           | 135         | "P4_2/mbc"   | "-y,x,z+1/2; x+1/2,-y+1/2,-z; -x,-y,-z"
  p42_mnm           | 136         | "P4_2/mnm"   | "-y+1/2,x+1/2,z+1/2; x+1/2,-y+1/2,-z+1/2; -x,-y,-z"
  p42_nmc           | 137         | "P4_2/nmc"   | "-y+1/2,x,z+1/2; x+1/2,-y,-z; -x,-y,-z"
  p42_ncm           | 138         | "P4_2/ncm"   | "-y+1/2,x,z+1/2; x+1/2,-y,-z+1/2; -x,-y,-z"
  i4_mmm            | 139         | "I4/mmm"     | "-y,x,z; x,-y,-z; -x,-y,-z; x+1/2,y+1/2,z+1/2"
  i4_mcm            | 140         | "I4/mcm"     | "-y,x,z; x,-y,-z+1/2; -x,-y,-z; x+1/2,y+1/2,z+1/2"
  i41_amd           | 141         | "I4_1/amd"   | "-y+1/4,x+3/4,z+1/4; x,-y,-z; -x,-y,-z; x+1/2,y+1/2,z+1/2"
  i41_acd           | 142         | "I4_1/acd"   | "-y+1/4,x+3/4,z+1/4; x,-y,-z+1/2; -x,-y,-z; x+1/2,y+1/2,z+1/2"
  p3                | 143         | "P3"         | "-y,x-y,z"
  p31               | 144         | "P3_1"       | "-y,x-y,z+1/3"
  p32               | 145         | "P3_2"       | "-y,x-y,z+2/3"
  r3                | 146         | "R3"         | "-y,x-y,z; x+2/3,y+1/3,z+1/3"
  p_3               | 147         | "P-3"        | "-y,x-y,z; -x,-y,-z"
  r_3               | 148         | "R-3"        | "-y,x-y,z; -x,-y,-z; x+2/3,y+1/3,z+1/3"
  p312              | 149         | "P312"       | "-y,x-y,z; -y,-x,-z"
  p321              | 150         | "P321"       | "-y,x-y,z; y,x,-z"
  p3112             | 151         | "P3_112"     | "-y,x-y,z+1/3; -y,-x,-z+2/3"
  p3121             | 152         | "P3_121"     | "-y,x-y,z+1/3; y,x,-z"
  p3212             | 153         | "P3_212"     | "-y,x-y,z+2/3; -y,-x,-z+1/3"
  p3221             | 154         | "P3_221"     | "-y,x-y,z+2/3; y,x,-z"
  r32               | 155         | "R32"        | "-y,x-y,z; y,x,-z; x+2/3,y+1/3,z+1/3"
  p3m1              | 156         | "P3m1"       | "-y,x-y,z; -y,-x,z"
  p31m              | 157         | "P31m"       | "-y,x-y,z; y,x,z"
  p3c1              | 158         | "P3c1"       | "-y,x-y,z; -y,-x,z+1/2"
  p31c              | 159         | "P31c"       | "-y,x-y,z; y,x,z+1/2"
  r3m               | 160         | "R3m"        | "-y,x-y,z; -y,-x,z; x+2/3,y+1/3,z+1/3"
  r3c               | 161         | "R3c"        | "-y,x-y,z; -y,-x,z+1/2; x+2/3,y+1/3,z+1/3"
  p_31m             | 162         | "P-31m"      | "-y,x-y,z; -y,-x,-z; -x,-y,-z"
  p_31c             | 163         | "P-31c"      | "-y,x-y,z; -y,-x,-z+1/2; -x,-y,-z"
  p_3m1             | 164         | "P-3m1"      | "-y,x-y,z; y,x,-z; -x,-y,-z"
  p_3c1             | 165         | "P-3c1"      | "-y,x-y,z; y,x,-z+1/2; -x,-y,-z"
  r_3m              | 166         | "R-3m"       | "-y,x-y,z; y,x,-z; -x,-y,-z; x+2/3,y+1/3,z+1/3"
  r_3c              | 167         | "R-3c"       | "-y,x-y,z; y,x,-z+1/2; -x,-y,-z; x+2/3,y+1/3,z+1/3"
  p6                | 168         | "P6"         | "x-y,x,z"
  p61               | 169         | "P6_1"       | "x-y,x,z+1/6"
  p65               | 170         | "P6_5"       | "x-y,x,z+5/6"
  p62               | 171         | "P6_2"       | "x-y,x,z+1/3"
  p64               | 172         | "P6_4"       | "x-y,x,z+2/3"
  p63               | 173         | "P6_3"       | "x-y,x,z+1/2"
  p_6               | 174         | "P-6"        | "-x+y,-x,-z"
  p6_m              | 175         | "P6/m"       | "x-y,x,z; -x,-y,-z"
  p63_m             | 176         | "P6_3/m"     | "x-y,x,z+1/2; -x,-y,-z"
  p622              | 177         | "P622"       | "x-y,x,z; -y,-x,-z"
  p6122             | 178         | "P6_122"     | "x-y,x,z+1/6; -y,-x,-z+5/6"
  p6522             | 179         | "P6_522"     | "x-y,x,z+5/6; -y,-x,-z+1/6"
  p6222             | 180         | "P6_222"     | "x-y,x,z+1/3; -y,-x,-z+2/3"
  p6422             | 181         | "P6_422"     | "x-y,x,z+2/3; -y,-x,-z+1/3"
  p6322             | 182         | "P6_322"     | "x-y,x,z+1/2; -y,-x,-z+1/2"
  p6mm              | 183         | "P6mm"       | "x-y,x,z; y,x,z"
  p6cc              | 184         | "P6cc"       | "x-y,x,z; y,x,z+1/2"
  p63cm             | 185         | "P6_3cm"     | "x-y,x,z+1/2; y,x,z"
  p63mc             | 186         | "P6_3mc"     | "x-y,x,z+1/2; y,x,z+1/2"
  p_6m2             | 187         | "P-6m2"      | "-x+y,-x,-z; -y,-x,-z"
  p_6c2             | 188         | "P-6c2"      | "-x+y,-x,-z+1/2; -y,-x,-z"
  p_62m             | 189         | "P-62m"      | "-x+y,-x,-z; y,x,z"
  p_62c             | 190         | "P-62c"      | "-x+y,-x,-z+1/2; y,x,z+1/2"
  p6_mmm            | 191         | "P6/mmm"     | "x-y,x,z; -y,-x,-z; -x,-y,-z"
  p6_mcc            | 192         | "P6/mcc"     | "x-y,x,z; -y,-x,-z+1/2; -x,-y,-z"
  p63_mcm           | 193         | "P6_3/mcm"   | "x-y,x,z+1/2; -y,-x,-z; -x,-y,-z"
  p63_mmc           | 194         | "P6_3/mmc"   | "x-y,x,z+1/2; -y,-x,-z+1/2; -x,-y,-z"
  p23               | 195         | "P23"        | "-x,-y,z; z,x,y"
  f23               | 196         | "F23"        | "-x,-y,z; z,x,y; x,y+1/2,z+1/2"
  i23               | 197         | "I23"        | "-x,-y,z; z,x,y; x+1/2,y+1/2,z+1/2"
  p213              | 198         | "P2_13"      | "-x+1/2,-y,z+1/2; z,x,y"
  i213              | 199         | "I2_13"      | "-x,-y+1/2,z; z,x,y; x+1/2,y+1/2,z+1/2"
  pm_3              | 200         | "Pm-3"       | "-x,-y,z; z,x,y; -x,-y,-z"
  pn_3              | 201         | "Pn-3"       | "-x+1/2,-y+1/2,z; z,x,y; -x,-y,-z"
  fm_3              | 202         | "Fm-3"       | "-x,-y,z; z,x,y; -x,-y,-z; x,y+1/2,z+1/2"
  fd_3              | 203         | "Fd-3"       | "-x+1/4,-y+1/4,z; z,x,y; -x,-y,-z; x,y+1/2,z+1/2"
  im_3              | 204         | "Im-3"       | "-x,-y,z; z,x,y; -x,-y,-z; x+1/2,y+1/2,z+1/2"
  pa_3              | 205         | "Pa-3"       | "-x+1/2,-y,z+1/2; z,x,y; -x,-y,-z"
  ia_3              | 206         | "Ia-3"       | "-x,-y+1/2,z; z,x,y; -x,-y,-z; x+1/2,y+1/2,z+1/2"
  p432              | 207         | "P432"       | "-y,x,z; z,x,y"
  p4232             | 208         | "P4_232"     | "-y+1/2,x+1/2,z+1/2; z,x,y"
  f432              | 209         | "F432"       | "-y,x,z; z,x,y; x,y+1/2,z+1/2"
  f4132             | 210         | "F4_132"     | "-y+1/4,x+1/4,z+1/4; z,x,y; x,y+1/2,z+1/2"
  i432              | 211         | "I432"       | "-y,x,z; z,x,y; x+1/2,y+1/2,z+1/2"
  p4332             | 212         | "P4_332"     | "-y+3/4,x+1/4,z+3/4; z,x,y"
  p4132             | 213         | "P4_132"     | "-y+1/4,x+3/4,z+1/4; z,x,y"
  i4132             | 214         | "I4_132"     | "-y+1/4,x+3/4,z+1/4; z,x,y; x+1/2,y+1/2,z+1/2"
  p_43m             | 215         | "P-43m"      | "y,-x,-z; z,x,y"
  f_43m             | 216         | "F-43m"      | "y,-x,-z; z,x,y; x,y+1/2,z+1/2"
  i_43m             | 217         | "I-43m"      | "y,-x,-z; z,x,y; x+1/2,y+1/2,z+1/2"
  p_43n             | 218         | "P-43n"      | "y+1/2,-x+1/2,-z+1/2; z,x,y"
  f_43c             | 219         | "F-43c"      | "y,-x,-z+1/2; z,x,y; x,y+1/2,z+1/2"
  i_43d             | 220         | "I-43d"      | "y+1/4,-x+3/4,-z+1/4; z,x,y; x+1/2,y+1/2,z+1/2"
  pm_3m             | 221         | "Pm-3m"      | "-y,x,z; z,x,y; -x,-y,-z"
  pn_3n             | 222         | "Pn-3n"      | "-y+1/2,x,z; z,x,y; -x,-y,-z"
  pm_3n             | 223         | "Pm-3n"      | "-y+1/2,x+1/2,z+1/2; z,x,y; -x,-y,-z"
  pn_3m             | 224         | "Pn-3m"      | "-y,x+1/2,z+1/2; z,x,y; -x,-y,-z"
  fm_3m             | 225         | "Fm-3m"      | "-y,x,z; z,x,y; -x,-y,-z; x,y+1/2,z+1/2"
  fm_3c             | 226         | "Fm-3c"      | "-y,x,z+1/2; z,x,y; -x,-y,-z; x,y+1/2,z+1/2"
  fd_3m             | 227         | "Fd-3m"      | "-y,x+1/4,z+1/4; z,x,y; -x,-y,-z; x,y+1/2,z+1/2"
  fd_3c             | 228         | "Fd-3c"      | "-y,x+1/4,z+3/4; z,x,y; -x,-y,-z; x,y+1/2,z+1/2"
  im_3m             | 229         | "Im-3m"      | "-y,x,z; z,x,y; -x,-y,-z; x+1/2,y+1/2,z+1/2"
  ia_3d             | 230         | "Ia-3d"      | "-y+1/4,x+3/4,z+1/4; z,x,y; -x,-y,-z; x+1/2,y+1/2,z+1/2"
}

// Returns the symbol and the number, as in "P2_1/c (14)".
pub fn GroupType.title(self) -> Text { "{@symbol} ({@number})" }

const enantiomorphic_pairs: List<(GroupType, GroupType)> = [
  (:p41, :p43),
  (:p4122, :p4322),
  (:p41212, :p43212),
  (:p31, :p32),
  (:p3112, :p3212),
  (:p3121, :p3221),
  (:p61, :p65),
  (:p62, :p64),
  (:p6122, :p6522),
  (:p6222, :p6422),
  (:p4332, :p4132),
]

pub fn GroupType.mirror_image(self) -> GroupType {
  for (left, right) in enantiomorphic_pairs {
    if self == left { return right }
    if self == right { return left }
  }

  self
}

// Returns the type that has this number or symbol, ignoring case and spaces.
pub fn GroupType.named(name: Str) -> GroupType? {
  wanted = name.words().list().join("").lower_ascii()
  number = wanted.parse_digits(10)
  found = try GroupType.all.first_where(
    row => number == row.number or spells(wanted, row.symbol.lower_ascii())
  )
  found
}

// Returns whether the name is the symbol, with any of its underscores left out.
fn spells(name: Str, symbol: Str) -> Bool {
  var at = 0
  for byte in symbol.bytes {
    if name.get(at) == byte { at += 1 } else if byte != '_' { return false }
  }

  at == name.size
}
