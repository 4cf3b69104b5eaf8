Layers and gaps
Top (m)  Bottom (m)  Length (mm)  Material        Description
 12.000      12.300          300  Sandstone       Pale yellow, fine, cross-bedded, with mica on the bedding planes.
 12.300      12.400          100  Coal            Bright, brittle.
 12.400      12.600          200  Shale           Dark gray, laminated.
 12.600      12.700          100  (missing core)  Washed out.
 12.700      13.100          400  Limestone       Gray, shelly, with calcite veins.
                                                  Iron-stained joint.

Fractures
Top (m)  Bottom (m)  Length (mm)
 12.300      12.400          100
 12.900      12.950           50

5 specimens of 140 mm, allowing 3 mm for each saw cut
No.  Top (m)  Bottom (m)  Rock
  1   12.000      12.140  Sandstone
  2   12.143      12.283  Sandstone
  3   12.400      12.540  Shale
  4   12.700      12.840  Limestone
  5   12.950      13.090  Limestone
