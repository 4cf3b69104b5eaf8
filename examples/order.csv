Test,Length,Count,Rock,From,To
UCS,140,2,Sandstone,,
Triaxial,110,1,Limestone,,
Disc,27,3,,,
