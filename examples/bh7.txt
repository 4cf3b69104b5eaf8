Borehole BH-7, North Quarry
Key: Sandstone = ::::::
Key: Shale = ------
Key: Coal = ######
Key: Limestone = _|__|_
Key: Limestone = __|__|

Depth | Rock   | Fractures | Missing | Description
------+--------+-----------+---------+--------------------------
12.0  | :::::: |           |         | * Pale yellow, fine,
      | :::::: |           |         |   cross-bedded, with
      | :::::: |           |         |   mica on the bedding
      | ###### |     /     |         |   planes.
      | ------ |           |         | * Bright, brittle.
12.5  | ------ |           |         | * Dark gray, laminated.
      |        |           |  XXXXX  | * Washed out.
      | _|__|_ |           |         | * Gray, shelly, with

Scale: 50 mm per row
Depth | Rock   | Fractures | Missing | Description
------+--------+-----------+---------+--------------------------
12.8  | __|__| |           |         |   calcite veins.
      | _|__|_ |           |         |
      | __|__| |     \     |         | * @12.9 Iron-stained joint.
      | _|__|_ |           |         |
13.0  | __|__| |           |         |
      | _|__|_ |           |         |
