Layers and gaps
Top (m)  Bottom (m)  Length (mm)  Material        Description
 12.000      12.300          300  Sandstone       Pale yellow, fine, cross-bedded, with mica on the bedding planes.
 12.300      12.400          100  Coal            Bright, brittle.
 12.400      12.600          200  Shale           Dark gray, laminated.
 12.600      12.700          100  (missing core)  Washed out.
 12.700      13.100          400  Limestone       Gray, shelly, with calcite veins.
                                                  Iron-stained joint.

Fractures
Top (m)  Bottom (m)  Length (mm)
 12.300      12.400          100
 12.900      12.950           50

Order
Test      Rock       Length (mm)  Wanted  Found
UCS       Sandstone          140       2      2
Triaxial  Limestone          110       1      1
Disc      (any)               27       3      3

6 specimens, allowing 3 mm for each saw cut
Label       Top (m)  Bottom (m)  Length (mm)  Rock
UCS-1        12.000      12.140          140  Sandstone
UCS-2        12.143      12.283          140  Sandstone
Disc-1       12.400      12.427           27  Shale
Disc-2       12.430      12.457           27  Shale
Triaxial-1   12.950      13.060          110  Limestone
Disc-3       13.063      13.090           27  Limestone
